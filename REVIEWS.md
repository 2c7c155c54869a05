# Reviews

## 2027-01-09, at 2206a8c

One small bug, and no wrong figure for any file that was read as it was meant.

### What was tried

All of it was on the built page, in Chromium.

- About 7,000 random actions on drawn studies and pairs of rounds: filters, labels, what-ifs, replays, taking the test, swapping, replacing and removing a round, Back and reloads. After each, the outcomes, traffic, ranking, dead ends, wrongly attracted tasks and verdicts were compared with a model written for this review. Nothing panicked. Twice, at several clicks a second, the address and the page disagreed. The one that was followed up was the address catching up late.
- Odd files: empty, cut short, pasted twice, with other line endings or encodings, with labels called Home and Back, and with names that have signs, control characters or 9,000 letters, also through a reload. With the tab's storage full, the page says that it couldn't save.
- Edges: 4 and 5 attempts, each side of the N−1 test with 30,000 a round, 1% and 99%, replays of 600, 601 and 1,201 attempts, and "Participant" at 1280 beside a scroll bar.
- Files of 1 MB with 400 labels, and up to 300 tasks or 2,000 kinds of user. Each opened in under 5 seconds, and no click took 3.

### Bugs

**1. A zero-width space inside a label's indent puts the label in the wrong place, with no warning.** Below, `<Z>` stands for U+200B, so an editor shows Plums level with Pears and Figs. That could come from indenting a pasted label that starts with one.

    Menu:
      Food
        Pears
      <Z>  Plums
        Figs
    Task: Buy pears
    Answer: Food > Pears
    Attempt: Ann | New | Food > Pears | chose

- *Right answer:* Food has Pears, Plums and Figs in it, or else line 4 is refused. README.md says that a menu is nested as an editor shows it, and that zero-width spaces don't count in a name.
- *What happened:* the file opens with Plums directly under Home, and Figs under Plums. Adding `Attempt: Bo | New | Food > Plums | chose` gets it refused with "Line 9: There's no “Plums” in “Food”.", though that line is right and Plums can be seen there.

### For the owner to decide

README.md gives each of these rules. Each was tried, and could still hurt.

- **A missing `Task` line can change a rate without a word.** Take a task whose answer is Pears, and lose the `Task` line of a later one whose answer is Plums. If the first has no attempts, choosing Plums makes it 100%. If the `Answer` line is lost too, a new volunteer who rightly chose Plums counts as Wrong at Pears. Is that acceptable?
- **Capitals, and invisible marks other than U+200B, make a different name.** "Ann | New" and "ann | new" at one task are two volunteers, in two kinds of user. So they are with a direction mark (U+200E), a word joiner (U+2060) or a soft hyphen in the name, and then the two "New" buttons look the same. Should those be one name, or be refused?
- **A link to your own study shows the sample in a new tab, with no notice.** `#task=Buy+tea&outcome=wrong&label=Account` opens the sample's report on Account, for all of its tasks. Only the study's name and its unfamiliar tasks give that away. Should the page say when a link names something that the study lacks?
- **A right label that people opened and at once left isn't a dead end.** In the sample's "Cook it again", seven people backed out of Favorites, and only its report says so. That follows SPEC.md, but the last ticket calls every such click wrong. Which is wanted?
