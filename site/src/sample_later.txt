# A made-up second round of the made-up study, on a revised menu. Nobody in it is real.
# In a path, .. is a click on Back.
Study: Sprig, with a revised menu

Menu:
  Meals
    This week
      Choose recipes
      Add extras
    Cookbook
      Past recipes
      Favorites
    Allergies and tastes
      Cuisines
      Allergies
  My Box
    Deliveries
      Track my box
      Calendar
      Drop-off notes
    Box size
    Fresh promise
  Sprig+
    Invite friends
    Wallet
      Payment cards
      Seed balance
      Gift cards
    Flex pass
  Account
    Profile
      Name and email
      Addresses
    Plan
      Take a break
      Close account
    Receipts
  Help
    Questions
    Chat with us
    Recycling

Task: Flag an allergy
Prompt: Your partner is allergic to peanuts. Make sure that none ever turn up in your box.
Answer: Meals > Allergies and tastes > Allergies
Attempt: Abel | New to meal kits | Meals > Allergies and tastes > Allergies | chose
Attempt: Bianca | Used a rival app | Meals > Allergies and tastes > Allergies | chose
Attempt: Cyrus | New to meal kits | Account > Profile > Name and email > .. > .. > .. > Meals > Allergies and tastes > Allergies | chose
Attempt: Dalia | Sprig regular | Meals > This week > .. > Allergies and tastes > Allergies | chose
Attempt: Enzo | Sprig regular | My Box > .. > Meals > Allergies and tastes > Allergies | chose
Attempt: Fatima | New to meal kits | Meals > Allergies and tastes > Allergies | chose
Attempt: Gideon | Used a rival app | Meals > This week > .. > Allergies and tastes > Allergies | chose
Attempt: Hollis | Sprig regular | Account > Profile | gave up
Attempt: Ines | New to meal kits | Help > Questions | chose
Attempt: Jamal | New to meal kits | Meals > Allergies and tastes > Allergies | chose
Attempt: Kira | Used a rival app | Account > .. > Meals > Allergies and tastes > Allergies | chose
Attempt: Leon | New to meal kits | Meals > Allergies and tastes > Allergies | chose
Attempt: Maya | Used a rival app | Account > Profile > Name and email | chose
Attempt: Nils | New to meal kits | My Box > .. > Meals > Allergies and tastes > Allergies | chose
Attempt: Odile | Used a rival app | Meals > Allergies and tastes > Allergies | chose
Attempt: Pablo | Sprig regular | Account > Profile > Name and email > .. > .. > .. > Meals > Allergies and tastes > Allergies | chose
Attempt: Rhea | Sprig regular | Meals > Allergies and tastes > Allergies | chose
Attempt: Soren | Used a rival app | Meals > Allergies and tastes > Allergies | chose
Attempt: Tara | Sprig regular | Meals > Allergies and tastes > Allergies | chose
Attempt: Umar | Sprig regular | Meals > This week > .. > .. > Account | gave up
Attempt: Vera | Sprig regular | Meals > Allergies and tastes > Allergies | chose
Attempt: Wes | Used a rival app | Meals > Allergies and tastes > Allergies | chose
Attempt: Xia | New to meal kits | Meals > Allergies and tastes > Allergies | chose
Attempt: Yara | Sprig regular | Meals > Allergies and tastes > Allergies | chose
Attempt: Zane | Used a rival app | Help > Questions > .. > .. > Meals > Allergies and tastes > Allergies | chose
Attempt: Anika | New to meal kits | Meals > Allergies and tastes > Allergies | chose
Attempt: Bruno | New to meal kits | Meals > Allergies and tastes > Allergies | chose
Attempt: Cleo | New to meal kits | Meals > Allergies and tastes > Allergies | chose
Attempt: Dario | Used a rival app | Meals > Allergies and tastes > Allergies | chose
Attempt: Esme | Sprig regular | Help > Questions | chose
Attempt: Felix | Used a rival app | Meals > Allergies and tastes > Allergies | chose
Attempt: Gia | Used a rival app | Meals > Allergies and tastes > Allergies | chose
Attempt: Hamid | Sprig regular | Meals > Allergies and tastes > Allergies | chose
Attempt: Isla | New to meal kits | My Box | gave up
Attempt: Joel | Used a rival app | Meals > Allergies and tastes > Allergies | chose
Attempt: Kaia | New to meal kits | Meals > Allergies and tastes > Allergies | chose
Attempt: Lars | New to meal kits | Account > Profile > Name and email | chose
Attempt: Mira | Sprig regular | Meals > Allergies and tastes > Allergies | chose
Attempt: Nico | New to meal kits | Meals > Allergies and tastes > Allergies | chose
Attempt: Opal | Sprig regular | Account > Profile > Name and email | chose

Task: Skip a week
Prompt: You'll be away next week, and don't want food left on the doorstep.
Answer: My Box > Deliveries > Calendar
Answer: Account > Plan > Take a break
Attempt: Abel | New to meal kits | My Box > Deliveries > Calendar | chose
Attempt: Bianca | Used a rival app | Account > Plan > Take a break | chose
Attempt: Cyrus | New to meal kits | Account > Plan > Take a break | chose
Attempt: Dalia | Sprig regular | Account > Plan > Take a break | chose
Attempt: Enzo | Sprig regular | My Box > Deliveries > Drop-off notes > .. > .. > .. > Account > Plan > Take a break | chose
Attempt: Fatima | New to meal kits | My Box > Deliveries > Calendar | chose
Attempt: Gideon | Used a rival app | Meals | gave up
Attempt: Hollis | Sprig regular | Sprig+ > .. > Account > Plan > Take a break | chose
Attempt: Ines | New to meal kits | Meals > This week > Choose recipes | chose
Attempt: Jamal | New to meal kits | My Box > Deliveries > Calendar | chose
Attempt: Kira | Used a rival app | Account > Plan > Take a break | chose
Attempt: Leon | New to meal kits | My Box > Deliveries > Drop-off notes > .. > .. > .. > Meals > This week | gave up
Attempt: Maya | Used a rival app | Sprig+ > .. > Account > Plan > Take a break | chose
Attempt: Nils | New to meal kits | Sprig+ > .. > My Box > Deliveries > Calendar | chose
Attempt: Odile | Used a rival app | My Box > Deliveries > Calendar | chose
Attempt: Pablo | Sprig regular | My Box > Deliveries > Calendar | chose
Attempt: Rhea | Sprig regular | Meals > This week > .. > .. > Account > Plan > Take a break | chose
Attempt: Soren | Used a rival app | Account > Plan > Take a break | chose
Attempt: Tara | Sprig regular | Account > Plan > Take a break | chose
Attempt: Umar | Sprig regular | My Box > Deliveries > Calendar | chose
Attempt: Vera | Sprig regular | Meals > .. > Account > Plan > Take a break | chose
Attempt: Wes | Used a rival app | Meals > .. > Account > Plan > Take a break | chose
Attempt: Xia | New to meal kits | My Box > Deliveries > Drop-off notes > .. > .. > .. > Sprig+ > Flex pass | chose
Attempt: Yara | Sprig regular | Account > Plan > Take a break | chose
Attempt: Zane | Used a rival app | Account > Plan > Take a break | chose
Attempt: Anika | New to meal kits | My Box > Deliveries > Calendar | chose
Attempt: Bruno | New to meal kits | Account > Plan > Take a break | chose
Attempt: Cleo | New to meal kits | My Box > Deliveries > Drop-off notes | chose
Attempt: Dario | Used a rival app | Meals > .. > My Box > Deliveries > Calendar | chose
Attempt: Esme | Sprig regular | Meals > This week > Choose recipes > .. > .. > .. > Sprig+ > Flex pass | gave up
Attempt: Felix | Used a rival app | Account > Plan > Take a break | chose
Attempt: Gia | Used a rival app | My Box > Deliveries > Calendar | chose
Attempt: Hamid | Sprig regular | My Box > Deliveries > Calendar | chose
Attempt: Isla | New to meal kits | Account > Plan > Take a break | chose
Attempt: Joel | Used a rival app | Meals > This week > Choose recipes > .. > .. > .. > My Box > Deliveries > Calendar | chose
Attempt: Kaia | New to meal kits | Sprig+ > Flex pass | chose
Attempt: Lars | New to meal kits | Meals > This week > Choose recipes | chose
Attempt: Mira | Sprig regular | Account > Plan > Take a break | chose
Attempt: Nico | New to meal kits | Sprig+ > .. > Account > Plan > Take a break | chose
Attempt: Opal | Sprig regular | Account > Plan > Take a break | chose

Task: Report bad food
Prompt: The salmon in this week's box arrived warm. Ask for a refund.
Answer: My Box > Fresh promise
Answer: Help > Chat with us
Attempt: Abel | New to meal kits | My Box > Fresh promise | chose
Attempt: Bianca | Used a rival app | Account > Receipts | chose
Attempt: Cyrus | New to meal kits | Account > Receipts > .. > .. > Help > Chat with us | chose
Attempt: Dalia | Sprig regular | Account | gave up
Attempt: Enzo | Sprig regular | Help > Chat with us | chose
Attempt: Fatima | New to meal kits | My Box > Deliveries > Track my box | chose
Attempt: Gideon | Used a rival app | Help > Questions | chose
Attempt: Hollis | Sprig regular | My Box > Deliveries > Track my box > .. > .. > Fresh promise | chose
Attempt: Ines | New to meal kits | Account > Receipts | chose
Attempt: Jamal | New to meal kits | My Box > Fresh promise | chose
Attempt: Kira | Used a rival app | Account > Receipts > .. > .. > Help > Chat with us | chose
Attempt: Leon | New to meal kits | Help > Chat with us | chose
Attempt: Maya | Used a rival app | My Box > Deliveries > Track my box | gave up
Attempt: Nils | New to meal kits | My Box > Fresh promise | chose
Attempt: Odile | Used a rival app | My Box > Fresh promise | chose
Attempt: Pablo | Sprig regular | Help > Chat with us | chose
Attempt: Rhea | Sprig regular | Help > Chat with us | chose
Attempt: Soren | Used a rival app | Sprig+ > Wallet > .. > .. > My Box > Deliveries > Track my box | chose
Attempt: Tara | Sprig regular | My Box > Fresh promise | chose
Attempt: Umar | Sprig regular | Account > Receipts > .. > .. > Help > Chat with us | chose
Attempt: Vera | Sprig regular | Help > Chat with us | chose
Attempt: Wes | Used a rival app | Help > Chat with us | chose
Attempt: Xia | New to meal kits | My Box > Deliveries > Track my box > .. > .. > Fresh promise | chose
Attempt: Yara | Sprig regular | Help > Chat with us | chose
Attempt: Zane | Used a rival app | Account > Receipts | gave up
Attempt: Anika | New to meal kits | Help > Questions > .. > .. > My Box > Fresh promise | chose
Attempt: Bruno | New to meal kits | Account > Receipts | chose
Attempt: Cleo | New to meal kits | My Box > Fresh promise | chose
Attempt: Dario | Used a rival app | Account > Receipts > .. > .. > Help > Chat with us | chose
Attempt: Esme | Sprig regular | Account > Receipts | gave up
Attempt: Felix | Used a rival app | My Box > Deliveries > Track my box | chose
Attempt: Gia | Used a rival app | My Box > Fresh promise | chose
Attempt: Hamid | Sprig regular | Help > Chat with us | chose
Attempt: Isla | New to meal kits | My Box > Deliveries > Track my box | gave up
Attempt: Joel | Used a rival app | My Box > Fresh promise | chose
Attempt: Kaia | New to meal kits | My Box > Deliveries > Track my box | chose
Attempt: Lars | New to meal kits | My Box > Deliveries > Track my box | chose
Attempt: Mira | Sprig regular | Account > Receipts > .. > .. > My Box > Fresh promise | chose
Attempt: Nico | New to meal kits | Sprig+ > Wallet > Seed balance | chose
Attempt: Opal | Sprig regular | Account > Receipts | chose

Task: Leave a gate code
Prompt: The courier needs a code to get through your front gate.
Answer: My Box > Deliveries > Drop-off notes
Attempt: Abel | New to meal kits | My Box > Deliveries > Drop-off notes | chose
Attempt: Bianca | Used a rival app | My Box > Deliveries > Drop-off notes | chose
Attempt: Cyrus | New to meal kits | Help > Questions | gave up
Attempt: Dalia | Sprig regular | Account > .. > My Box > Deliveries > Drop-off notes | chose
Attempt: Enzo | Sprig regular | Account | gave up
Attempt: Fatima | New to meal kits | Account > Profile > Addresses | chose
Attempt: Gideon | Used a rival app | Account > Profile > Addresses | chose
Attempt: Hollis | Sprig regular | My Box > Deliveries > Drop-off notes | chose
Attempt: Ines | New to meal kits | My Box > Deliveries > Drop-off notes | chose
Attempt: Jamal | New to meal kits | Account > Profile > .. > .. > My Box > Deliveries > Drop-off notes | chose
Attempt: Kira | Used a rival app | My Box > Deliveries > Drop-off notes | chose
Attempt: Leon | New to meal kits | My Box > Deliveries > Drop-off notes | chose
Attempt: Maya | Used a rival app | My Box > Deliveries > Drop-off notes | chose
Attempt: Nils | New to meal kits | My Box > Deliveries > Drop-off notes | chose
Attempt: Odile | Used a rival app | Help > Questions | chose
Attempt: Pablo | Sprig regular | Account > Profile > .. > .. > My Box > Deliveries > Drop-off notes | chose
Attempt: Rhea | Sprig regular | Account > Profile > Addresses | chose
Attempt: Soren | Used a rival app | Account > Profile > Addresses | chose
Attempt: Tara | Sprig regular | Account > Profile > Addresses | chose
Attempt: Umar | Sprig regular | Account > Profile > Addresses | chose
Attempt: Vera | Sprig regular | My Box > Deliveries > Drop-off notes | chose
Attempt: Wes | Used a rival app | Account > Profile > .. > .. > My Box > Deliveries > Drop-off notes | chose
Attempt: Xia | New to meal kits | My Box > Deliveries > Track my box | chose
Attempt: Yara | Sprig regular | My Box > Deliveries > Drop-off notes | chose
Attempt: Zane | Used a rival app | Help > Questions > .. > .. > My Box > Deliveries > Drop-off notes | chose
Attempt: Anika | New to meal kits | My Box > Deliveries > Track my box | chose
Attempt: Bruno | New to meal kits | Account > Profile > Addresses | gave up
Attempt: Cleo | New to meal kits | My Box > Deliveries > Drop-off notes | chose
Attempt: Dario | Used a rival app | Account > Profile > Addresses | chose
Attempt: Esme | Sprig regular | Account > Profile > Addresses | chose
Attempt: Felix | Used a rival app | Account > Profile > Addresses | chose
Attempt: Gia | Used a rival app | Account > Profile > Addresses | chose
Attempt: Hamid | Sprig regular | My Box > Deliveries > Drop-off notes | chose
Attempt: Isla | New to meal kits | My Box > Deliveries > Drop-off notes | chose
Attempt: Joel | Used a rival app | My Box > Deliveries > Drop-off notes | chose
Attempt: Kaia | New to meal kits | My Box > Deliveries > Drop-off notes | chose
Attempt: Lars | New to meal kits | My Box > Deliveries > Drop-off notes | chose
Attempt: Mira | Sprig regular | My Box > Deliveries > Track my box | chose
Attempt: Nico | New to meal kits | My Box > Deliveries > Drop-off notes | chose
Attempt: Opal | Sprig regular | My Box > Deliveries > Drop-off notes | chose

Task: Invite a friend
Prompt: A friend wants to try Sprig. Get her a discount on her first box.
Answer: Sprig+ > Invite friends
Attempt: Abel | New to meal kits | Sprig+ > Invite friends | chose
Attempt: Bianca | Used a rival app | Help > Questions > .. > .. > Sprig+ > Invite friends | chose
Attempt: Cyrus | New to meal kits | Account > Plan > Take a break | chose
Attempt: Dalia | Sprig regular | Sprig+ > Wallet | gave up
Attempt: Enzo | Sprig regular | Sprig+ > Wallet > Gift cards > .. > .. > .. > Help | gave up
Attempt: Fatima | New to meal kits | Sprig+ > Wallet > Gift cards > .. > .. > Invite friends | chose
Attempt: Gideon | Used a rival app | Sprig+ > Invite friends | chose
Attempt: Hollis | Sprig regular | Sprig+ > Invite friends | chose
Attempt: Ines | New to meal kits | Sprig+ > Invite friends | chose
Attempt: Jamal | New to meal kits | Sprig+ > Wallet > Gift cards > .. > .. > Invite friends | chose
Attempt: Kira | Used a rival app | Sprig+ > Invite friends | chose
Attempt: Leon | New to meal kits | Account > Plan > .. > .. > Sprig+ > Invite friends | chose
Attempt: Maya | Used a rival app | Help > Questions | chose
Attempt: Nils | New to meal kits | Account > Plan > .. > .. > Sprig+ > Invite friends | chose
Attempt: Odile | Used a rival app | Sprig+ > Invite friends | chose
Attempt: Pablo | Sprig regular | Sprig+ > Wallet > Gift cards > .. > .. > Invite friends | chose
Attempt: Rhea | Sprig regular | Sprig+ > Invite friends | chose
Attempt: Soren | Used a rival app | Sprig+ > Wallet > .. > Invite friends | chose
Attempt: Tara | Sprig regular | Sprig+ > Invite friends | chose
Attempt: Umar | Sprig regular | Help > Questions > .. > .. > Sprig+ > Wallet > Gift cards | chose
Attempt: Vera | Sprig regular | Sprig+ > Wallet > Gift cards | chose
Attempt: Wes | Used a rival app | Sprig+ > Wallet > .. > Invite friends | chose
Attempt: Xia | New to meal kits | Sprig+ > Invite friends | chose
Attempt: Yara | Sprig regular | Sprig+ > Invite friends | chose
Attempt: Zane | Used a rival app | Account > Plan > Take a break | chose
Attempt: Anika | New to meal kits | Sprig+ > Invite friends | chose
Attempt: Bruno | New to meal kits | Account > Plan > Take a break | chose
Attempt: Cleo | New to meal kits | Sprig+ > Wallet > Gift cards > .. > .. > Invite friends | chose
Attempt: Dario | Used a rival app | Sprig+ > Invite friends | chose
Attempt: Esme | Sprig regular | Account > .. > Help > Questions | gave up
Attempt: Felix | Used a rival app | Sprig+ > Wallet > .. > Invite friends | chose
Attempt: Gia | Used a rival app | Account > Plan > Take a break | chose
Attempt: Hamid | Sprig regular | Account > Plan > .. > .. > Sprig+ > Wallet > Gift cards > .. > .. > .. > Account > Profile > Name and email | gave up
Attempt: Isla | New to meal kits | Sprig+ > Invite friends | chose
Attempt: Joel | Used a rival app | Sprig+ > Wallet > Gift cards | chose
Attempt: Kaia | New to meal kits | Sprig+ > Invite friends | chose
Attempt: Lars | New to meal kits | Account > Plan > .. > .. > Sprig+ > Invite friends | chose
Attempt: Mira | Sprig regular | Account | gave up
Attempt: Nico | New to meal kits | Sprig+ > Invite friends | chose
Attempt: Opal | Sprig regular | Account | gave up

Task: Feed two more
Prompt: Your parents are moving in. Get dinners for four from now on.
Answer: My Box > Box size
Attempt: Abel | New to meal kits | My Box > Box size | chose
Attempt: Bianca | Used a rival app | My Box > Box size | chose
Attempt: Cyrus | New to meal kits | Meals > This week > Add extras | chose
Attempt: Dalia | Sprig regular | Account > Plan > Take a break | chose
Attempt: Enzo | Sprig regular | My Box > Box size | chose
Attempt: Fatima | New to meal kits | My Box > Box size | chose
Attempt: Gideon | Used a rival app | My Box > Box size | chose
Attempt: Hollis | Sprig regular | Sprig+ > Flex pass | gave up
Attempt: Ines | New to meal kits | My Box > Box size | chose
Attempt: Jamal | New to meal kits | Sprig+ > .. > Account > Plan > Take a break | chose
Attempt: Kira | Used a rival app | Sprig+ > Flex pass > .. > .. > My Box > Box size | chose
Attempt: Leon | New to meal kits | My Box > Box size | chose
Attempt: Maya | Used a rival app | Account > .. > My Box > Box size | chose
Attempt: Nils | New to meal kits | Account > Plan > Take a break > .. > .. > .. > Meals > This week > Add extras | chose
Attempt: Odile | Used a rival app | Account > Plan > Take a break | chose
Attempt: Pablo | Sprig regular | Account > Plan > Take a break | chose
Attempt: Rhea | Sprig regular | Account > .. > My Box > Box size | chose
Attempt: Soren | Used a rival app | Meals > .. > My Box > Box size | chose
Attempt: Tara | Sprig regular | My Box > Box size | chose
Attempt: Umar | Sprig regular | Sprig+ > Flex pass | chose
Attempt: Vera | Sprig regular | My Box > Box size | chose
Attempt: Wes | Used a rival app | Account > Plan > Take a break | chose
Attempt: Xia | New to meal kits | Meals | gave up
Attempt: Yara | Sprig regular | My Box > Box size | chose
Attempt: Zane | Used a rival app | My Box > Box size | chose
Attempt: Anika | New to meal kits | Meals > This week > Add extras > .. | gave up
Attempt: Bruno | New to meal kits | Sprig+ > Flex pass | chose
Attempt: Cleo | New to meal kits | Meals > This week > Add extras > .. > .. > .. > My Box > Box size | chose
Attempt: Dario | Used a rival app | My Box > Box size | chose
Attempt: Esme | Sprig regular | My Box > Box size | chose
Attempt: Felix | Used a rival app | My Box > Box size | chose
Attempt: Gia | Used a rival app | Account > Plan > Take a break > .. > .. > .. > My Box > Box size | chose
Attempt: Hamid | Sprig regular | Account > Plan > Take a break | chose
Attempt: Isla | New to meal kits | Meals > This week > Add extras | chose
Attempt: Joel | Used a rival app | Meals > .. > My Box > Box size | chose
Attempt: Kaia | New to meal kits | Meals > This week > Add extras > .. > .. > .. > Account > Plan | gave up
Attempt: Lars | New to meal kits | Meals > This week > Add extras | gave up
Attempt: Mira | Sprig regular | My Box > Box size | chose
Attempt: Nico | New to meal kits | Meals > .. > Account > Plan | gave up
Attempt: Opal | Sprig regular | Meals > This week > Add extras | chose

Task: Change your card
Prompt: Your bank has sent you a new card. Use it for your next box.
Answer: Sprig+ > Wallet > Payment cards
Attempt: Abel | New to meal kits | Account > Profile > Addresses | chose
Attempt: Bianca | Used a rival app | Account > Receipts | chose
Attempt: Cyrus | New to meal kits | Account > .. > Sprig+ > Wallet > Payment cards | chose
Attempt: Dalia | Sprig regular | Account > Receipts | chose
Attempt: Enzo | Sprig regular | Sprig+ > Wallet > Payment cards | chose
Attempt: Fatima | New to meal kits | Sprig+ > Wallet > Payment cards | chose
Attempt: Gideon | Used a rival app | Account > Receipts | gave up
Attempt: Hollis | Sprig regular | Account > Receipts > .. > .. > Sprig+ > Wallet > Payment cards | chose
Attempt: Ines | New to meal kits | Account | gave up
Attempt: Jamal | New to meal kits | Account > Receipts > .. > .. > Sprig+ > Wallet > Payment cards | chose
Attempt: Kira | Used a rival app | Account > Profile > Addresses | chose
Attempt: Leon | New to meal kits | Account > Plan > Take a break | chose
Attempt: Maya | Used a rival app | Account > Receipts > .. > .. > Sprig+ > Wallet > Payment cards | chose
Attempt: Nils | New to meal kits | Account > .. > Sprig+ > Wallet > Payment cards | chose
Attempt: Odile | Used a rival app | Account > Profile > Addresses > .. > .. > .. > Sprig+ > Wallet > Payment cards | chose
Attempt: Pablo | Sprig regular | Account > Plan > .. > .. > Sprig+ > Wallet > Payment cards | chose
Attempt: Rhea | Sprig regular | Help > Questions | chose
Attempt: Soren | Used a rival app | Account > Receipts > .. > .. > Sprig+ > Wallet > Payment cards | chose
Attempt: Tara | Sprig regular | Sprig+ > Wallet > Payment cards | chose
Attempt: Umar | Sprig regular | Account > .. > Sprig+ > Wallet > Payment cards | chose
Attempt: Vera | Sprig regular | Account > Profile > .. > .. > Sprig+ > Wallet > Payment cards | chose
Attempt: Wes | Used a rival app | Sprig+ > Wallet > Payment cards | chose
Attempt: Xia | New to meal kits | Account > Receipts | chose
Attempt: Yara | Sprig regular | Sprig+ > Wallet > Payment cards | chose
Attempt: Zane | Used a rival app | Account > Profile > Addresses | chose
Attempt: Anika | New to meal kits | Account > Receipts | chose
Attempt: Bruno | New to meal kits | Account > Receipts | chose
Attempt: Cleo | New to meal kits | Account > Receipts > .. | gave up
Attempt: Dario | Used a rival app | Sprig+ > Wallet > Payment cards | chose
Attempt: Esme | Sprig regular | Account > .. > Sprig+ > Wallet > Payment cards | chose
Attempt: Felix | Used a rival app | Account > Receipts > .. > .. > Sprig+ > Wallet > Payment cards | chose
Attempt: Gia | Used a rival app | Help > .. > Account > Receipts | chose
Attempt: Hamid | Sprig regular | Account > Receipts | gave up
Attempt: Isla | New to meal kits | Help > Questions > .. > .. > Account | gave up
Attempt: Joel | Used a rival app | Help > Questions | chose
Attempt: Kaia | New to meal kits | Account | gave up
Attempt: Lars | New to meal kits | Account | gave up
Attempt: Mira | Sprig regular | Account > Receipts | gave up
Attempt: Nico | New to meal kits | Account > Profile > Addresses | chose
Attempt: Opal | Sprig regular | Account | gave up

Task: Find a receipt
Prompt: You need last month's bill for your expenses.
Answer: Account > Receipts
Attempt: Abel | New to meal kits | Account > Receipts | chose
Attempt: Bianca | Used a rival app | Account > Receipts | chose
Attempt: Cyrus | New to meal kits | Account > Receipts | chose
Attempt: Dalia | Sprig regular | My Box > Deliveries > Calendar > .. > .. > .. > Account > Receipts | chose
Attempt: Enzo | Sprig regular | Sprig+ > Wallet > Payment cards > .. > .. > .. > Account > Receipts | chose
Attempt: Fatima | New to meal kits | Account > Receipts | chose
Attempt: Gideon | Used a rival app | Sprig+ > Wallet > Payment cards | chose
Attempt: Hollis | Sprig regular | Sprig+ > Wallet > Payment cards > .. > .. > .. > Account > Receipts | chose
Attempt: Ines | New to meal kits | Sprig+ > Wallet > Payment cards | chose
Attempt: Jamal | New to meal kits | Account > Receipts | chose
Attempt: Kira | Used a rival app | Account > Receipts | chose
Attempt: Leon | New to meal kits | Sprig+ > Wallet > Payment cards | chose
Attempt: Maya | Used a rival app | Account > Receipts | chose
Attempt: Nils | New to meal kits | Sprig+ > .. > Account > Receipts | chose
Attempt: Odile | Used a rival app | Account > Receipts | chose
Attempt: Pablo | Sprig regular | My Box > Deliveries > .. > .. > Sprig+ > Wallet > Payment cards | gave up
Attempt: Rhea | Sprig regular | Account > Receipts | chose
Attempt: Soren | Used a rival app | Account > Receipts | chose
Attempt: Tara | Sprig regular | Account > Receipts | chose
Attempt: Umar | Sprig regular | Account > Receipts | chose
Attempt: Vera | Sprig regular | Account > Receipts | chose
Attempt: Wes | Used a rival app | Account > Receipts | chose
Attempt: Xia | New to meal kits | Account > Receipts | chose
Attempt: Yara | Sprig regular | My Box > Deliveries > Calendar > .. > .. > .. > Account > Receipts | chose
Attempt: Zane | Used a rival app | Account > Receipts | chose
Attempt: Anika | New to meal kits | Account > Receipts | chose
Attempt: Bruno | New to meal kits | Account > Receipts | chose
Attempt: Cleo | New to meal kits | Account > Receipts | chose
Attempt: Dario | Used a rival app | Sprig+ > Wallet > Payment cards > .. > .. > .. > My Box > Deliveries > Calendar | chose
Attempt: Esme | Sprig regular | Account > Receipts | chose
Attempt: Felix | Used a rival app | My Box > Deliveries > Calendar | chose
Attempt: Gia | Used a rival app | Account > Receipts | chose
Attempt: Hamid | Sprig regular | Account > Receipts | chose
Attempt: Isla | New to meal kits | Account > Receipts | chose
Attempt: Joel | Used a rival app | Account > Receipts | chose
Attempt: Kaia | New to meal kits | Account > Receipts | chose
Attempt: Lars | New to meal kits | Sprig+ > Wallet | gave up
Attempt: Mira | Sprig regular | Sprig+ > Wallet > Payment cards > .. > .. > .. > Account > Receipts | chose
Attempt: Nico | New to meal kits | My Box > .. > Account > Receipts | chose
Attempt: Opal | Sprig regular | Account > Receipts | chose
