# Reviews

## 2027-01-09, at 2206a8c

One small bug, and no wrong figure for any file that was read as it was meant.

### What was tried

All of it was on the built page, in Chromium.

- About 7,000 random actions on drawn studies and pairs of rounds: filters, labels, what-ifs, replays, taking the test, swapping, replacing and removing a round, Back and reloads. After each, the outcomes, traffic, ranking, dead ends, wrongly attracted tasks and verdicts were compared with a model written for this review. Nothing panicked. Twice, at several clicks a second, the address and the page disagreed. The one that was followed up was the address catching up late.
- Odd files: empty, cut short, pasted twice, with other line endings or encodings, with labels called Home and Back, and with names that have signs, control characters or 9,000 letters, also through a reload. With the tab's storage full, the page says that it couldn't save.
- Edges: 4 and 5 attempts, each side of the N−1 test with 30,000 a round, 1% and 99%, replays of 600, 601 and 1,201 attempts, and "Participant" at 1280 beside a scroll bar.
- Files of 1 MB with 400 labels, and up to 300 tasks or 2,000 kinds of user. Each opened in under 5 seconds, and no click took 3.

### Bugs

**1. A zero-width space inside a label's indent puts the label in the wrong place, with no warning.** Below, `<Z>` stands for U+200B, so an editor shows Plums level with Pears and Figs. That could come from indenting a pasted label that starts with one.

    Menu:
      Food
        Pears
      <Z>  Plums
        Figs
    Task: Buy pears
    Answer: Food > Pears
    Attempt: Ann | New | Food > Pears | chose

- *Right answer:* Food has Pears, Plums and Figs in it, or else line 4 is refused. README.md says that a menu is nested as an editor shows it, and that zero-width spaces don't count in a name.
- *What happened:* the file opens with Plums directly under Home, and Figs under Plums. Adding `Attempt: Bo | New | Food > Plums | chose` gets it refused with "Line 9: There's no “Plums” in “Food”.", though that line is right and Plums can be seen there.

### For the owner to decide

README.md gives each of these rules. Each was tried, and could still hurt.

- **A missing `Task` line can change a rate without a word.** Take a task whose answer is Pears, and lose the `Task` line of a later one whose answer is Plums. If the first has no attempts, choosing Plums makes it 100%. If the `Answer` line is lost too, a new volunteer who rightly chose Plums counts as Wrong at Pears. Is that acceptable?
- **Capitals, and invisible marks other than U+200B, make a different name.** "Ann | New" and "ann | new" at one task are two volunteers, in two kinds of user. So they are with a direction mark (U+200E), a word joiner (U+2060) or a soft hyphen in the name, and then the two "New" buttons look the same. Should those be one name, or be refused?
- **A link to your own study shows the sample in a new tab, with no notice.** `#task=Buy+tea&outcome=wrong&label=Account` opens the sample's report on Account, for all of its tasks. Only the study's name and its unfamiliar tasks give that away. Should the page say when a link names something that the study lacks?
- **A right label that people opened and at once left isn't a dead end.** In the sample's "Cook it again", seven people backed out of Favorites, and only its report says so. That follows SPEC.md, but the last ticket calls every such click wrong. Which is wanted?

## 2027-01-09, a second look, at 283cee9

Seven bugs, all in what can be seen or reached, and only the first stops anyone from finishing something. No wrong figure, lost study or panic turned up.

### What was tried

All of it was on the built page, in Chromium, where the review above hadn't looked.

- Long screens in "Take the test", both dialogs in short windows, replays watched frame by frame, high contrast, Hebrew labels, and the table's search, sorting and pages.
- About 6,000 random clicks, double clicks, keys, scrolls, resizes and jumps through the history, also with a dialog open. These only looked for errors, and met none.
- Choosing a refused file again once it's mended, dropping a folder or a picture, downloading the sample and opening it, broken addresses, and coming Back to the page after the tab's study was replaced. All were handled well.
- Files of 1 MB with paths of 2,000 clicks, 399 answers to one task, 4,800 tasks or 15,000 kinds of user. The slowest step took 7 seconds.

High contrast and touch were emulated. Printing, a real screen reader and other browsers weren't tried.

### Bugs

**1. "Take the test" cuts off a long screen, so the right answer can't be clicked.** Open this study in a window of 1280 by 720, and take the test.

    Menu:
      January
      February
      March
      April
      May
      June
      July
      August
      September
      October
      November
      December
    Task: Find the December bill
    Answer: December

- *Right answer:* all twelve months and "I give up" show, or can be scrolled to. README.md offers the test for any study, and a menu can have 400 labels.
- *What happened:* the screen ends at October, and looks complete. There's no scroll bar, and the wheel, a swipe, End and the down arrow don't move it. December and "I give up" can only be reached with Tab. At 1366 by 650, October is lost too, and on a touch screen of 390 by 700, so is everything from November on. At 1920 by 1080 it all fits.

**2. In high contrast, whatever is chosen can't be read.** Turn on forced colors, as Windows' contrast themes do, and go to `#task=Feed+two+more&outcome=wrong&label=Meals` in the sample.

- *Right answer:* the chosen task, kind of user, outcome and label can be read, as the others can.
- *What happened:* in the light theme, "Feed two more 50%" and "Everyone 50%" are white on white, so those buttons are blank but for their bars. In the dark theme they're black on nearly black, and so are "Wrong", the tree's "Meals 16" and the comparison's chosen kind. The key's swatches for "Right path" and "Astray" vanish in both.

**3. In a narrow window, a replay's list of clicks doesn't follow it.** In the sample, at 390 by 800 or 1010 by 800, replay Amara's attempt at "Flag an allergy", which is the table's first row.

- *Right answer:* the latest click is in view. README.md says "A long screen or list of clicks scrolls to the latest one", and that a narrow window only leaves out the screen.
- *What happened:* the panel stays on "Opened Sprig+" to the end. Clicks 3 to 13 are all below the foot of the window as they're made. At 1011 by 800, each is in view.

**4. One person's dot runs off the side of the tree between clicks.** Play that same replay at 390 by 800.

- *Right answer:* the dot stays in view. README.md says "The tree keeps up with one person's dot whenever it moves".
- *What happened:* it was wholly outside the tree's box in 233 of 902 frames, for up to 0.65 seconds at a time, and a click takes 1.1. On a menu with four levels of labels of about 33 letters, it was out for half of the replay. With that menu it also left the box at 1280 by 720, for up to half a second.

**5. A second task's details can open partway down.** Take a flat menu of L0 to L16, and tasks T1 and T2 whose answer is L0. In each, 16 people chose L1 to L16, one apiece. Compare the file with itself at 1280 by 720. Choose T1, scroll its details down by 500 pixels, and choose T2.

- *Right answer:* T2's details show from their top. README.md says that a chosen task "has its details scrolled into view".
- *What happened:* only the rows of counts show. The task's name, its prompts, its destinations and the headings Before and After are all above the top of the panel. With 12 lures the name is still hidden, and with 8 it shows.

**6. A right-to-left label scrambles the notice of a what-if.** Open this study, choose Pay, and click "What if?".

    Menu:
      עזרה
      חשבון
    Task: Pay
    Answer: עזרה
    Attempt: Ann | New | חשבון | chose

- *Right answer:* "If “Pay” were also in LABEL, 100% of everyone would have found it", where LABEL stands for the Hebrew word.
- *What happened:* from left to right, it's drawn as "If “Pay” were also in 100% ,LABEL of everyone would have found it".

**7. The table's search doesn't find "None".** In the sample, search the attempts for `None`.

- *Right answer:* the 157 attempts whose first wrong turn is shown as "None". A search finds that column's other values, and the outcomes.
- *What happened:* "No results".

### For the owner to decide

- **Back after a swap shows the other study.** Compare the sample's rounds, go to Before, swap, and press Back. The page says Before again, with the same task chosen, but has the revised menu's figures. README.md says that Back doesn't undo a swap, and the masthead does name the study. Should Back stay with the study that was showing?
- **Your own attempt can be replayed under another task's headline.** Choose "Skip a week", take the test, press "Try another task", and choose My Box › Deliveries › Calendar. It's rightly Wrong for "Report bad food", as the panel says, but the headline above still flags Calendar as correct. Should the headline follow the task that was tried?
- **Dropping two files opens the first, and says nothing of the second.** Someone may drop both rounds at once. Should that be refused, or start a comparison?
