# A made-up study of a made-up meal kit app. Nobody in it is real.
# In a path, .. is a click on Back.
Study: Sprig, a made-up meal kit app

Menu:
  Meals
    This week
      Choose recipes
      Add extras
    Cookbook
      Past recipes
      Favorites
    Taste profile
      Cuisines
      No-go foods
  My Box
    Deliveries
      Track my box
      Calendar
      Drop-off notes
    Box size
    Fresh promise
  Sprig+
    Rewards
      Seed balance
      Share the love
    Flex pass
    Gift cards
  Account
    Profile
      Name and email
      Addresses
      Preferences
    Plan
      Take a break
      Close account
    Billing
      Payment cards
      Receipts
      Credits
  Help
    Questions
    Chat with us
    Recycling

Task: Flag an allergy
Prompt: Your partner is allergic to peanuts. Make sure that none ever turn up in your box.
Answer: Meals > Taste profile > No-go foods
Attempt: Amara | New to meal kits | Sprig+ > .. > My Box > Box size > .. > .. > Meals > This week > Choose recipes > .. > Add extras > .. | gave up
Attempt: Ben | Sprig regular | Meals > Taste profile > No-go foods | chose
Attempt: Carmen | Sprig regular | Meals > Taste profile > No-go foods | chose
Attempt: Dev | Sprig regular | Account > Profile > Preferences | chose
Attempt: Elif | Sprig regular | Meals > .. > Account > Profile > Preferences | chose
Attempt: Farid | Sprig regular | Meals > Taste profile > No-go foods | chose
Attempt: Greta | New to meal kits | Help > Questions > .. > .. > My Box > Fresh promise | chose
Attempt: Hugo | New to meal kits | Meals > Taste profile > No-go foods | chose
Attempt: Imani | Sprig regular | Meals > Taste profile > No-go foods | chose
Attempt: Jonas | Sprig regular | Account > Profile > Preferences | chose
Attempt: Keiko | Used a rival app | Account > Profile > Preferences | chose
Attempt: Luis | Sprig regular | Account > Billing > Credits > .. > .. > Profile > Preferences | chose
Attempt: Mina | Used a rival app | Meals > .. > Account > Profile > Preferences > .. > .. > Plan > Close account > .. | gave up
Attempt: Noor | New to meal kits | Meals > Taste profile > No-go foods | chose
Attempt: Oscar | New to meal kits | My Box > .. > Meals > This week > Choose recipes > .. | gave up
Attempt: Priya | New to meal kits | Meals > Taste profile > No-go foods | chose
Attempt: Quinn | Used a rival app | Account > Profile > .. > .. > My Box > .. > Meals > This week | gave up
Attempt: Rosa | Used a rival app | Account > Profile > .. > Profile > Preferences | chose
Attempt: Sami | Used a rival app | Account > Profile > .. > Profile > Preferences > .. > .. > .. > My Box > .. > Account > Billing > .. > .. > Account > .. | gave up
Attempt: Tomas | New to meal kits | Account > Profile > Preferences > .. > .. > .. > Meals > Taste profile > No-go foods | chose
Attempt: Uma | Used a rival app | Account > Profile > Preferences | chose
Attempt: Viktor | Sprig regular | Account > Profile > Preferences > .. > .. > .. > My Box | gave up
Attempt: Wen | New to meal kits | Meals > Taste profile > No-go foods | chose
Attempt: Ximena | New to meal kits | Meals > .. > Account > Profile > Preferences | chose
Attempt: Yusuf | New to meal kits | Account > Profile > Preferences > .. > .. > .. > Meals > Taste profile > No-go foods | chose
Attempt: Zoe | New to meal kits | Account > Profile > Preferences > .. > .. > Plan > Close account > .. > .. > Profile > .. > .. | gave up
Attempt: Aiden | New to meal kits | My Box > .. > Help > Questions | chose
Attempt: Bea | New to meal kits | Meals > Taste profile > No-go foods | chose
Attempt: Chidi | Sprig regular | Account > Profile > Preferences | chose
Attempt: Dana | Sprig regular | Meals > Taste profile > No-go foods | chose
Attempt: Emil | Sprig regular | Meals > Taste profile > No-go foods | chose
Attempt: Freya | Used a rival app | Account > Profile > Preferences > .. > .. > .. > Meals > Taste profile > No-go foods | chose
Attempt: Gus | Used a rival app | Account > Profile > Preferences | chose
Attempt: Hana | New to meal kits | My Box > .. > Account > Profile > Preferences | chose
Attempt: Ivo | New to meal kits | Account > Profile > Preferences > .. > .. > Profile > .. > .. > My Box > Fresh promise > .. > .. > Help | gave up
Attempt: Jade | Used a rival app | Account > Profile > Preferences > .. > .. > .. > Meals > .. > Help > .. > Account | gave up
Attempt: Kofi | Used a rival app | Account > Profile > Preferences | chose
Attempt: Lena | Used a rival app | Account > Profile > Preferences | chose
Attempt: Mateo | Used a rival app | Meals > Taste profile > No-go foods | chose
Attempt: Nia | Used a rival app | My Box > Fresh promise > .. > Box size > .. > .. > Account > Profile > Preferences | chose

Task: Skip a week
Prompt: You'll be away next week, and don't want food left on the doorstep.
Answer: My Box > Deliveries > Calendar
Answer: Account > Plan > Take a break
Attempt: Amara | New to meal kits | My Box > Deliveries > Calendar | chose
Attempt: Ben | Sprig regular | My Box > Deliveries > Calendar | chose
Attempt: Carmen | Sprig regular | My Box > Deliveries > Drop-off notes | chose
Attempt: Dev | Sprig regular | Account > .. > My Box > Deliveries > Calendar | chose
Attempt: Elif | Sprig regular | My Box > Deliveries > Calendar > .. > Drop-off notes > .. > .. > .. | gave up
Attempt: Farid | Sprig regular | Account > Plan > Take a break | chose
Attempt: Greta | New to meal kits | Account > Billing > .. > Plan > Take a break | chose
Attempt: Hugo | New to meal kits | Account > Plan > Take a break | chose
Attempt: Imani | Sprig regular | My Box > Deliveries > Drop-off notes | chose
Attempt: Jonas | Sprig regular | Account > Plan > Take a break | chose
Attempt: Keiko | Used a rival app | Account > Plan > Take a break | chose
Attempt: Luis | Sprig regular | My Box > Deliveries > Calendar | chose
Attempt: Mina | Used a rival app | My Box > Deliveries > Calendar | chose
Attempt: Noor | New to meal kits | My Box > Deliveries > Calendar | chose
Attempt: Oscar | New to meal kits | Meals > This week > .. > .. > Account > Plan > Take a break | chose
Attempt: Priya | New to meal kits | Sprig+ > Flex pass > .. > Gift cards > .. > .. > Meals > .. > Account > Plan > Take a break | chose
Attempt: Quinn | Used a rival app | My Box > Deliveries > Drop-off notes > .. > Calendar | chose
Attempt: Rosa | Used a rival app | My Box > Deliveries > Calendar | chose
Attempt: Sami | Used a rival app | Account > Plan > .. > Plan > Take a break | chose
Attempt: Tomas | New to meal kits | My Box > Deliveries > Calendar | chose
Attempt: Uma | Used a rival app | My Box > Deliveries > Calendar | chose
Attempt: Viktor | Sprig regular | My Box > Deliveries > Calendar | chose
Attempt: Wen | New to meal kits | Account > .. > Sprig+ > Flex pass | chose
Attempt: Ximena | New to meal kits | Account > Plan > Take a break | chose
Attempt: Yusuf | New to meal kits | My Box > Deliveries > Calendar | chose
Attempt: Zoe | New to meal kits | Meals > This week > .. > Cookbook > .. > .. > My Box > Deliveries > Calendar | chose
Attempt: Aiden | New to meal kits | Meals > .. > Account > Plan > Take a break | chose
Attempt: Bea | New to meal kits | My Box > Deliveries > Calendar > .. > .. > Deliveries > .. > .. > Account > Plan > Take a break | chose
Attempt: Chidi | Sprig regular | Account > Plan > Take a break | chose
Attempt: Dana | Sprig regular | Account > Plan > Take a break | chose
Attempt: Emil | Sprig regular | Meals > This week > .. > .. > My Box > Deliveries > Calendar | chose
Attempt: Freya | Used a rival app | Account > Plan > Take a break | chose
Attempt: Gus | Used a rival app | Help > .. > Account > Plan > .. > Profile > .. > Billing | gave up
Attempt: Hana | New to meal kits | Meals > This week > .. > This week > .. > .. > Account > Plan > Take a break | chose
Attempt: Ivo | New to meal kits | Meals > This week > .. > This week > .. > Cookbook > .. > Taste profile > .. > .. > My Box > Box size > .. > Deliveries > Calendar | chose
Attempt: Jade | Used a rival app | My Box > Deliveries > Calendar | chose
Attempt: Kofi | Used a rival app | Account > Plan > Take a break | chose
Attempt: Lena | Used a rival app | Meals > This week > .. > .. > Account > Plan > Take a break > .. > .. | gave up
Attempt: Mateo | Used a rival app | Account > Plan > Take a break > .. > Take a break | chose
Attempt: Nia | Used a rival app | Account > Plan > Take a break > .. > .. > .. | gave up

Task: Report bad food
Prompt: The salmon arrived warm, and you'd like your money back.
Answer: My Box > Fresh promise
Answer: Help > Chat with us
Attempt: Amara | New to meal kits | Help > Chat with us | chose
Attempt: Ben | Sprig regular | My Box > Fresh promise | chose
Attempt: Carmen | Sprig regular | Account > Billing > Credits | chose
Attempt: Dev | Sprig regular | Help > Chat with us | chose
Attempt: Elif | Sprig regular | Help > .. > Account > Billing > Receipts | chose
Attempt: Farid | Sprig regular | Help > Chat with us | chose
Attempt: Greta | New to meal kits | Account > Billing > Credits > .. > Receipts > .. > .. > Billing > Credits > .. > .. | gave up
Attempt: Hugo | New to meal kits | My Box > Deliveries > Track my box > .. > Calendar > .. | gave up
Attempt: Imani | Sprig regular | My Box > Fresh promise | chose
Attempt: Jonas | Sprig regular | Help > Chat with us | chose
Attempt: Keiko | Used a rival app | My Box > Deliveries > Drop-off notes > .. > Track my box | chose
Attempt: Luis | Sprig regular | Help > Chat with us | chose
Attempt: Mina | Used a rival app | My Box > Deliveries > Track my box > .. > .. > Fresh promise > .. > .. > Account > Billing | gave up
Attempt: Noor | New to meal kits | Account > Billing > Credits | chose
Attempt: Oscar | New to meal kits | My Box > Fresh promise | chose
Attempt: Priya | New to meal kits | Help > Chat with us | chose
Attempt: Quinn | Used a rival app | My Box > Deliveries > Track my box | chose
Attempt: Rosa | Used a rival app | Account > Billing > Credits | chose
Attempt: Sami | Used a rival app | My Box > Deliveries > Calendar > .. > Track my box > .. > .. > .. > Help > Chat with us | chose
Attempt: Tomas | New to meal kits | Help > Chat with us | chose
Attempt: Uma | Used a rival app | Account > Billing > Credits | chose
Attempt: Viktor | Sprig regular | My Box > Deliveries > Track my box > .. > .. > Fresh promise | chose
Attempt: Wen | New to meal kits | Help > Chat with us > .. > Questions | chose
Attempt: Ximena | New to meal kits | Help > Chat with us | chose
Attempt: Yusuf | New to meal kits | My Box > Deliveries > Track my box > .. > .. > Fresh promise > .. > Deliveries > .. > .. | gave up
Attempt: Zoe | New to meal kits | My Box > Fresh promise > .. > Deliveries > Track my box | chose
Attempt: Aiden | New to meal kits | Help > Chat with us | chose
Attempt: Bea | New to meal kits | My Box > Fresh promise > .. > Deliveries > Track my box > .. > .. > .. | gave up
Attempt: Chidi | Sprig regular | Help > Chat with us | chose
Attempt: Dana | Sprig regular | Help > Chat with us | chose
Attempt: Emil | Sprig regular | Help > Chat with us | chose
Attempt: Freya | Used a rival app | Help > Chat with us > .. > Questions > .. > .. > Account > Billing | gave up
Attempt: Gus | Used a rival app | My Box > Fresh promise > .. > Deliveries > Track my box | chose
Attempt: Hana | New to meal kits | Account > Billing > .. > Profile > .. | gave up
Attempt: Ivo | New to meal kits | Help > Chat with us | chose
Attempt: Jade | Used a rival app | My Box > Deliveries > Track my box > .. > Track my box | chose
Attempt: Kofi | Used a rival app | My Box > Deliveries > Track my box > .. > .. > Fresh promise | chose
Attempt: Lena | Used a rival app | Account > Billing > Credits | chose
Attempt: Mateo | Used a rival app | Account > Billing > Credits | chose
Attempt: Nia | Used a rival app | Help > Chat with us | chose

Task: Leave a gate code
Prompt: The courier needs a code to get through your front gate.
Answer: My Box > Deliveries > Drop-off notes
Attempt: Amara | New to meal kits | Account > .. > My Box > Deliveries > Drop-off notes | chose
Attempt: Ben | Sprig regular | Account > Profile > Addresses | chose
Attempt: Carmen | Sprig regular | My Box > .. > Account > Profile > Addresses | chose
Attempt: Dev | Sprig regular | My Box > Deliveries > Drop-off notes | chose
Attempt: Elif | Sprig regular | My Box > Deliveries > Drop-off notes | chose
Attempt: Farid | Sprig regular | Account > Profile > Addresses > .. > Addresses | chose
Attempt: Greta | New to meal kits | My Box > Deliveries > Track my box > .. > Drop-off notes | chose
Attempt: Hugo | New to meal kits | My Box > Deliveries > Drop-off notes | chose
Attempt: Imani | Sprig regular | My Box > Deliveries > Drop-off notes | chose
Attempt: Jonas | Sprig regular | Account > Profile > Addresses | chose
Attempt: Keiko | Used a rival app | Account > Profile > Addresses | chose
Attempt: Luis | Sprig regular | My Box > Deliveries > Drop-off notes | chose
Attempt: Mina | Used a rival app | My Box > Deliveries > Drop-off notes | chose
Attempt: Noor | New to meal kits | My Box > Deliveries > Drop-off notes | chose
Attempt: Oscar | New to meal kits | My Box > Deliveries > Drop-off notes > .. > .. > .. | gave up
Attempt: Priya | New to meal kits | My Box > Deliveries > Drop-off notes | chose
Attempt: Quinn | Used a rival app | Account > Profile > .. > .. > My Box > Deliveries > Drop-off notes | chose
Attempt: Rosa | Used a rival app | Account > Profile > Addresses | chose
Attempt: Sami | Used a rival app | Account > Profile > Addresses > .. > Preferences > .. > .. > .. > My Box > Deliveries > Drop-off notes | chose
Attempt: Tomas | New to meal kits | My Box > Deliveries > Drop-off notes | chose
Attempt: Uma | Used a rival app | Account > Profile > Addresses | chose
Attempt: Viktor | Sprig regular | My Box > Deliveries > Drop-off notes | chose
Attempt: Wen | New to meal kits | My Box > Deliveries > Drop-off notes | chose
Attempt: Ximena | New to meal kits | Account > Profile > Addresses | chose
Attempt: Yusuf | New to meal kits | My Box > Deliveries > Track my box > .. > Drop-off notes > .. > .. > .. > Account | gave up
Attempt: Zoe | New to meal kits | My Box > Deliveries > Drop-off notes | chose
Attempt: Aiden | New to meal kits | My Box > Deliveries > Drop-off notes | chose
Attempt: Bea | New to meal kits | Account > Profile > Addresses > .. > .. > Billing > .. > Profile > .. > .. > My Box > Deliveries | gave up
Attempt: Chidi | Sprig regular | My Box > Deliveries > Drop-off notes | chose
Attempt: Dana | Sprig regular | My Box > Deliveries > Drop-off notes | chose
Attempt: Emil | Sprig regular | My Box > .. > Account > Profile > Addresses | chose
Attempt: Freya | Used a rival app | Account > Profile > Addresses > .. > .. > .. > My Box > Deliveries > Drop-off notes | chose
Attempt: Gus | Used a rival app | My Box > Deliveries > Drop-off notes | chose
Attempt: Hana | New to meal kits | Account > Profile > Addresses | chose
Attempt: Ivo | New to meal kits | Account > Billing > .. > Profile > Addresses > .. > .. > .. > My Box > Deliveries > Drop-off notes | chose
Attempt: Jade | Used a rival app | My Box > Deliveries > Drop-off notes | chose
Attempt: Kofi | Used a rival app | Account > Profile > Addresses | chose
Attempt: Lena | Used a rival app | Account > Profile > Addresses | chose
Attempt: Mateo | Used a rival app | Account > Profile > Addresses | chose
Attempt: Nia | Used a rival app | Account > Profile > Addresses > .. > .. > .. > My Box > Deliveries > Drop-off notes | chose

Task: Invite a friend
Prompt: A friend wants to try Sprig. Get her a discount on her first box.
Answer: Sprig+ > Rewards > Share the love
Attempt: Amara | New to meal kits | Account > Billing > .. > Plan > Take a break > .. > .. > .. > Help > Questions > .. | gave up
Attempt: Ben | Sprig regular | Sprig+ > Gift cards | chose
Attempt: Carmen | Sprig regular | Sprig+ > Rewards > Share the love | chose
Attempt: Dev | Sprig regular | Sprig+ > Rewards > Share the love | chose
Attempt: Elif | Sprig regular | Sprig+ > Gift cards > .. > Rewards > Share the love | chose
Attempt: Farid | Sprig regular | Account > Plan > .. > Billing > .. | gave up
Attempt: Greta | New to meal kits | Help > Questions > .. > .. > Meals > Taste profile > .. > .. > My Box > .. > Account | gave up
Attempt: Hugo | New to meal kits | Account > Profile > Name and email > .. > .. | gave up
Attempt: Imani | Sprig regular | Help > .. > Sprig+ > Rewards > Share the love > .. > .. > Gift cards > .. > Gift cards | chose
Attempt: Jonas | Sprig regular | Sprig+ > Gift cards > .. > Rewards > Share the love | chose
Attempt: Keiko | Used a rival app | Account > Profile > Addresses > .. > .. > .. > Help > Questions > .. > .. | gave up
Attempt: Luis | Sprig regular | Sprig+ > Rewards > Share the love | chose
Attempt: Mina | Used a rival app | Sprig+ > Rewards > Share the love > .. > Share the love | chose
Attempt: Noor | New to meal kits | Help > Questions | chose
Attempt: Oscar | New to meal kits | Account > .. > Help > Questions > .. | gave up
Attempt: Priya | New to meal kits | Help > Questions > .. > .. > My Box > .. > Account > Plan > .. > Profile | gave up
Attempt: Quinn | Used a rival app | Account > Plan > .. > Billing > Credits > .. > .. | gave up
Attempt: Rosa | Used a rival app | Account > Billing > Credits > .. > .. > Profile > .. > Plan > .. > .. > Sprig+ > .. | gave up
Attempt: Sami | Used a rival app | Account > Plan > .. > Billing > Credits > .. > .. > .. > Sprig+ > Gift cards | chose
Attempt: Tomas | New to meal kits | Account > Billing > Receipts > .. > Credits > .. > Credits | chose
Attempt: Uma | Used a rival app | My Box > .. > Account > Billing > Credits > .. > Payment cards > .. > .. > .. | gave up
Attempt: Viktor | Sprig regular | Sprig+ > Rewards > Share the love | chose
Attempt: Wen | New to meal kits | Account > Billing > Credits > .. > Payment cards > .. | gave up
Attempt: Ximena | New to meal kits | Account > Plan > .. > .. > Help | gave up
Attempt: Yusuf | New to meal kits | Account > Plan > .. > .. > My Box > .. > Help > .. > Sprig+ > Gift cards > .. > Rewards | gave up
Attempt: Zoe | New to meal kits | Help > Questions > .. > .. > Account > Profile > Name and email > .. > .. > Billing > Credits | chose
Attempt: Aiden | New to meal kits | Account > Plan > .. > .. > Sprig+ > Gift cards > .. > Rewards | gave up
Attempt: Bea | New to meal kits | Account > Billing > Credits | chose
Attempt: Chidi | Sprig regular | Account > .. > Sprig+ > Gift cards | chose
Attempt: Dana | Sprig regular | Sprig+ > Gift cards | chose
Attempt: Emil | Sprig regular | Account > Plan > .. > Profile > .. > Billing > Credits | chose
Attempt: Freya | Used a rival app | Account > Plan > .. > .. > Sprig+ > Gift cards | chose
Attempt: Gus | Used a rival app | Sprig+ > Rewards > Share the love | chose
Attempt: Hana | New to meal kits | Account > Profile > Preferences > .. > .. > Billing | gave up
Attempt: Ivo | New to meal kits | Account > Plan > .. > Billing > Credits > .. > .. > Profile > .. > .. > My Box > .. | gave up
Attempt: Jade | Used a rival app | Account > Billing > Credits > .. > Credits | chose
Attempt: Kofi | Used a rival app | Sprig+ > Gift cards | chose
Attempt: Lena | Used a rival app | Sprig+ > Gift cards | chose
Attempt: Mateo | Used a rival app | Sprig+ > Gift cards | chose
Attempt: Nia | Used a rival app | Account > Billing > Credits | chose

Task: Feed two more
Prompt: Your parents are moving in. Get dinners for four from now on.
Answer: My Box > Box size
Attempt: Amara | New to meal kits | Meals > This week > Add extras | chose
Attempt: Ben | Sprig regular | My Box > Box size | chose
Attempt: Carmen | Sprig regular | My Box > Box size | chose
Attempt: Dev | Sprig regular | Meals > This week > Add extras > .. > .. > Taste profile > .. > Cookbook > .. > .. | gave up
Attempt: Elif | Sprig regular | My Box > Box size | chose
Attempt: Farid | Sprig regular | My Box > Box size | chose
Attempt: Greta | New to meal kits | Meals > This week > Add extras | chose
Attempt: Hugo | New to meal kits | Meals > This week > Add extras > .. > Choose recipes | chose
Attempt: Imani | Sprig regular | My Box > Box size | chose
Attempt: Jonas | Sprig regular | My Box > Box size | chose
Attempt: Keiko | Used a rival app | Account > Plan > .. > .. > Meals > This week > Choose recipes > .. > Add extras | chose
Attempt: Luis | Sprig regular | My Box > Box size | chose
Attempt: Mina | Used a rival app | Account > Plan > .. > .. > Meals > This week > Add extras > .. > Choose recipes > .. > .. > .. | gave up
Attempt: Noor | New to meal kits | Meals > This week > Add extras > .. > Choose recipes > .. > Choose recipes | chose
Attempt: Oscar | New to meal kits | Meals > This week > Add extras > .. > Choose recipes | chose
Attempt: Priya | New to meal kits | Meals > This week > Add extras | chose
Attempt: Quinn | Used a rival app | My Box > Box size | chose
Attempt: Rosa | Used a rival app | My Box > Box size | chose
Attempt: Sami | Used a rival app | Account > Plan > .. > .. > Meals > This week > Add extras | chose
Attempt: Tomas | New to meal kits | My Box > Box size | chose
Attempt: Uma | Used a rival app | Account > Plan > Close account > .. > .. > .. > Meals > This week > Add extras | chose
Attempt: Viktor | Sprig regular | My Box > Box size | chose
Attempt: Wen | New to meal kits | Meals > This week > Choose recipes | chose
Attempt: Ximena | New to meal kits | Meals > This week > Add extras | chose
Attempt: Yusuf | New to meal kits | Meals > This week > Add extras | chose
Attempt: Zoe | New to meal kits | My Box > Box size | chose
Attempt: Aiden | New to meal kits | Meals > This week > Add extras | chose
Attempt: Bea | New to meal kits | My Box > Box size | chose
Attempt: Chidi | Sprig regular | My Box > Box size | chose
Attempt: Dana | Sprig regular | My Box > Box size | chose
Attempt: Emil | Sprig regular | My Box > Box size | chose
Attempt: Freya | Used a rival app | Account > Plan > Close account > .. > .. > Plan > .. > Profile > .. > Plan > .. > .. > Account | gave up
Attempt: Gus | Used a rival app | Account > Plan > Take a break > .. > .. > Plan | gave up
Attempt: Hana | New to meal kits | Meals > This week > Add extras | chose
Attempt: Ivo | New to meal kits | Meals > This week > Add extras | chose
Attempt: Jade | Used a rival app | My Box > Box size | chose
Attempt: Kofi | Used a rival app | Account > Plan > .. > .. > My Box > Box size | chose
Attempt: Lena | Used a rival app | Meals > .. > My Box > Box size | chose
Attempt: Mateo | Used a rival app | My Box > Box size | chose
Attempt: Nia | Used a rival app | Meals > This week > Add extras | chose

Task: Cook it again
Prompt: Last month's miso noodles were great. Find out how to make them.
Answer: Meals > Cookbook > Past recipes
Answer: Meals > Cookbook > Favorites
Attempt: Amara | New to meal kits | Meals > Cookbook > Past recipes | chose
Attempt: Ben | Sprig regular | Meals > Cookbook > Past recipes | chose
Attempt: Carmen | Sprig regular | Meals > Cookbook > .. > This week > .. > .. > My Box > .. > Meals > Cookbook > Past recipes | chose
Attempt: Dev | Sprig regular | Meals > Cookbook > Favorites > .. > .. > Cookbook > Past recipes | chose
Attempt: Elif | Sprig regular | Meals > This week > Choose recipes | chose
Attempt: Farid | Sprig regular | Meals > Cookbook > Favorites | chose
Attempt: Greta | New to meal kits | Meals > This week > Choose recipes > .. > Choose recipes > .. > .. > Cookbook > Favorites | chose
Attempt: Hugo | New to meal kits | Meals > Cookbook > Favorites > .. > Past recipes > .. > Favorites > .. | gave up
Attempt: Imani | Sprig regular | My Box > Deliveries > .. > Fresh promise > .. > .. > Meals > Cookbook > Past recipes | chose
Attempt: Jonas | Sprig regular | Meals > Cookbook > Favorites | chose
Attempt: Keiko | Used a rival app | Meals > Cookbook > Favorites | chose
Attempt: Luis | Sprig regular | Meals > Cookbook > Favorites | chose
Attempt: Mina | Used a rival app | Meals > Cookbook > Past recipes | chose
Attempt: Noor | New to meal kits | Meals > Cookbook > Past recipes | chose
Attempt: Oscar | New to meal kits | Meals > Taste profile > .. > Cookbook > Past recipes | chose
Attempt: Priya | New to meal kits | Meals > .. > My Box > .. > Meals > Cookbook > Favorites | chose
Attempt: Quinn | Used a rival app | Meals > Cookbook > Favorites | chose
Attempt: Rosa | Used a rival app | Meals > Cookbook > .. > This week > Choose recipes > .. > .. > Cookbook > Past recipes | chose
Attempt: Sami | Used a rival app | Meals > Cookbook > Past recipes | chose
Attempt: Tomas | New to meal kits | Meals > Cookbook > Past recipes | chose
Attempt: Uma | Used a rival app | Meals > Cookbook > Past recipes | chose
Attempt: Viktor | Sprig regular | Meals > Cookbook > Past recipes | chose
Attempt: Wen | New to meal kits | Meals > Cookbook > Past recipes | chose
Attempt: Ximena | New to meal kits | My Box > Deliveries > .. > .. > Meals > Cookbook > Favorites > .. | gave up
Attempt: Yusuf | New to meal kits | Meals > Cookbook > .. > Cookbook > Past recipes | chose
Attempt: Zoe | New to meal kits | Meals > Cookbook > Favorites > .. > Past recipes > .. > Past recipes | chose
Attempt: Aiden | New to meal kits | Meals > Cookbook > Favorites | chose
Attempt: Bea | New to meal kits | Meals > Cookbook > Past recipes | chose
Attempt: Chidi | Sprig regular | Meals > Cookbook > Past recipes | chose
Attempt: Dana | Sprig regular | Meals > Cookbook > Favorites > .. > Past recipes | chose
Attempt: Emil | Sprig regular | My Box > .. > Meals > Cookbook > Past recipes | chose
Attempt: Freya | Used a rival app | Meals > Cookbook > Favorites | chose
Attempt: Gus | Used a rival app | Meals > Cookbook > Favorites > .. > Past recipes | chose
Attempt: Hana | New to meal kits | Account > Billing > Receipts > .. > .. | gave up
Attempt: Ivo | New to meal kits | Meals > Cookbook > Past recipes | chose
Attempt: Jade | Used a rival app | Meals > Cookbook > Past recipes | chose
Attempt: Kofi | Used a rival app | Meals > Cookbook > Past recipes | chose
Attempt: Lena | Used a rival app | Meals > Cookbook > Past recipes | chose
Attempt: Mateo | Used a rival app | Meals > Cookbook > Past recipes > .. > Favorites > .. > Favorites | chose
Attempt: Nia | Used a rival app | Meals > Cookbook > Past recipes | chose

Task: Change your card
Prompt: Your bank has sent you a new card. Use it for your next box.
Answer: Account > Billing > Payment cards
Attempt: Amara | New to meal kits | Account > Billing > Payment cards | chose
Attempt: Ben | Sprig regular | Account > Billing > Payment cards | chose
Attempt: Carmen | Sprig regular | Account > Billing > Payment cards | chose
Attempt: Dev | Sprig regular | Account > Billing > Payment cards | chose
Attempt: Elif | Sprig regular | Account > Billing > Payment cards | chose
Attempt: Farid | Sprig regular | Account > Billing > Payment cards | chose
Attempt: Greta | New to meal kits | Account > Billing > Payment cards | chose
Attempt: Hugo | New to meal kits | Account > Billing > Payment cards | chose
Attempt: Imani | Sprig regular | Account > Billing > Payment cards | chose
Attempt: Jonas | Sprig regular | Account > Billing > Payment cards | chose
Attempt: Keiko | Used a rival app | Account > Billing > Payment cards | chose
Attempt: Luis | Sprig regular | Account > Billing > Payment cards | chose
Attempt: Mina | Used a rival app | Account > Profile > .. > Billing > Payment cards | chose
Attempt: Noor | New to meal kits | Account > Billing > Payment cards | chose
Attempt: Oscar | New to meal kits | Account > .. > Sprig+ > .. > Account > Billing > .. > Profile | gave up
Attempt: Priya | New to meal kits | Account > Billing > Payment cards > .. > Credits > .. > Payment cards | chose
Attempt: Quinn | Used a rival app | Account > Plan > Close account > .. > .. > Billing > Payment cards | chose
Attempt: Rosa | Used a rival app | Account > Billing > Payment cards | chose
Attempt: Sami | Used a rival app | Sprig+ > .. > Account > Billing > Payment cards | chose
Attempt: Tomas | New to meal kits | Account > Billing > Payment cards | chose
Attempt: Uma | Used a rival app | Account > Billing > Payment cards | chose
Attempt: Viktor | Sprig regular | Account > Billing > Payment cards | chose
Attempt: Wen | New to meal kits | Account > Billing > Payment cards | chose
Attempt: Ximena | New to meal kits | Account > Billing > Payment cards | chose
Attempt: Yusuf | New to meal kits | Account > Billing > Payment cards | chose
Attempt: Zoe | New to meal kits | Account > Billing > Payment cards | chose
Attempt: Aiden | New to meal kits | Account > .. > Sprig+ > Rewards > Share the love > .. > .. | gave up
Attempt: Bea | New to meal kits | Account > Profile > Addresses > .. > .. > Billing > Payment cards | chose
Attempt: Chidi | Sprig regular | Account > Billing > Payment cards | chose
Attempt: Dana | Sprig regular | Account > Billing > Payment cards | chose
Attempt: Emil | Sprig regular | Account > Billing > Payment cards | chose
Attempt: Freya | Used a rival app | Account > Billing > Payment cards | chose
Attempt: Gus | Used a rival app | Account > Billing > Payment cards | chose
Attempt: Hana | New to meal kits | Account > Billing > Payment cards | chose
Attempt: Ivo | New to meal kits | Account > Plan > .. > Billing > Payment cards | chose
Attempt: Jade | Used a rival app | Account > Billing > Payment cards | chose
Attempt: Kofi | Used a rival app | Account > Billing > Payment cards | chose
Attempt: Lena | Used a rival app | Account > .. > Meals > .. > Help > .. > Sprig+ | gave up
Attempt: Mateo | Used a rival app | Account > Billing > Payment cards | chose
Attempt: Nia | Used a rival app | Account > Billing > Payment cards | chose
