# Lost in the Menu

This page helps a designer to learn from a navigation test, in which volunteers look for things in a bare outline of an app's menus. It shows where people first left the right path, and which labels lured them there. It can also compare two rounds of a test, to see whether a new menu worked. It runs in your browser, and has no server.

## Try it

You need Stet, and Node 22.15 or later. Run this command in the project's folder, and open http://127.0.0.1:8080.

```sh
stet run --watch
```

The page opens on a made-up sample, in which 40 volunteers look for 8 things in a meal kit app. A study of your own is a text file. Save this one as shop.txt, press **Open a study**, and choose the file.

```text
Study: Corner shop
Menu:
  Food
    Pears
    Bread
  Offers
Task: Buy pears
Prompt: You'd like some pears.
Answer: Food > Pears
# In a path, .. is a click on Back.
Attempt: Ann | New | Food > Pears | chose
Attempt: Bo | New | Offers > .. > Food > Pears | chose
Attempt: Cy | Regular | Offers | chose
Attempt: Di | Regular | Food | gave up
```

1. The list of tasks says "Buy pears 50%", since Ann and Bo found the pears. Direct, Roundabout, Wrong and Abandoned have 1 attempt each.
2. The ranking, "First wrong turns", says "2 of 4 attempts left the right path." Its only label is Offers, with 2, so Offers is the lure.
3. Click **Offers** to open its report. It wrongly attracts "Buy pears", in 2 of 4 attempts. One person backed out there, one expected the pears there, and they're really in Food › Pears.

## How far you can trust it

The rules that judge and count attempts are proved, for any menu and any path. Every attempt has exactly one outcome and at most one first wrong turn, and a step toward a correct destination is never marked as wrong. The counts, the rankings and the comparison's verdicts are proved too, and no file can crash the reader.

It's only tested that a file is read as it was meant, that look-alike names are matched, and that the page draws the right figures and keeps them in view. [What's proved](#whats-proved) and [What's only tested](#whats-only-tested) have the details, and you should also read the [known limits](#known-limits).

## The rules

### A study's file

A file can have up to 1 MB, and 400 labels on 10 levels. One that breaks a rule is refused with the reason, and changes nothing.

- **The menu** comes before the tasks. Indent labels with spaces or tabs to nest them. A file is refused if it mixes those so that a label's place would depend on the editor.
- **A task** can have one `Prompt`, and without it people are shown the task's name. It has an `Answer` line for each correct destination, which has to be a label with nothing under it. Its answers come before its attempts. A later `Answer` or a second `Prompt` is refused, since a `Task` line is probably missing.
- **An attempt** has a name, a kind of user, a path, and `chose` or `gave up`. A volunteer's second attempt at a task is refused, whatever its path or kind, so two people who share a name need different ones in the file.
- **A step** in an answer or a path means the label there that's spelled exactly so, or else the only one there that [reads the same](#names). If several read the same and none is exact, the file is refused.
- **A comment** has `#` at the very start of its line. An indented one in the menu is a label.
- **A line or a name is blank** if it has nothing but spaces and the zero-width characters U+200B, U+200C, U+200D, U+2060 and U+FEFF. A blank line is skipped.

A label is refused, with its line, if an *invisible character* comes before or among the spaces or tabs that indent it. One that comes after the whole indent is part of the name, except that U+FEFF is dropped there. A line of the menu that only looks blank is refused too, since the labels after it could go under it. These characters count as invisible:

- Unicode's "default ignorable" characters do. Among them are the five above, the direction marks (U+200E, U+200F, U+202A to U+202E, U+2066 to U+2069), the soft hyphen (U+00AD), variation selectors and Hangul fillers.
- So do control characters other than the tab, the line and paragraph separators (U+2028, U+2029), and blank Braille (U+2800). Those that are a kind of space, such as a form feed, belong to the indent even at its end.

### Names

Two names *read the same* if they differ only in extra spaces, zero-width spaces (U+200B) or how an accent was typed. U+FEFF counts as a space. Any other difference makes another name, even a capital or a look-alike letter from another alphabet.

Names that read the same are one volunteer or one kind of user, and can't be two tasks. If a label reads the same as another, or as Home, then the ranking, the dead ends and the table's first wrong turns give its whole address. If two addresses still read the same, the later one is numbered, as in "My Box (2)".

### How an attempt is judged

| Outcome | The person |
|-|-|
| Direct | chose a correct destination, and never went back |
| Roundabout | chose a correct destination, having gone back at least once |
| Wrong | chose any other item, even after passing through a correct one |
| Abandoned | gave up, even while on a correct one |

- A label is *on a right path* if it's one of the task's correct destinations, or has one under it. Opening any other label is a *wrong click*. Going back never is, since it may be the way to another destination.
- The *first wrong turn* is the first wrong click. A roundabout or abandoned attempt may or may not have one.
- Someone *backed out at* a label if they opened it and at once went back. Going back twice in a row doesn't add its parent, and giving up isn't going back.
- A *dead end* is a wrong click that was backed out of. So a label on a right path is never a dead end for that task, though its report still says who backed out there.
- Someone *expected* an item where they wrongly chose it.

Figures count attempts, and not clicks. An attempt can add to several labels, but adds at most one to each figure. In the ranking, the dead ends and a report's lists of places, the commonest label comes first, and ties keep the menu's order.

### The dashboard

- **Click a task, an outcome or a kind of user** to redraw the tree with that traffic. A second click clears it. The success rates of tasks and kinds ignore the chosen outcome.
- **Click a label** to open its report, which has the tasks that it wrongly attracts, where people backed out, and where they expected the item. A report covers every task, even while one is chosen. Escape closes it, except from a text field.
- **Dead ends** are listed under the ranking, and cover the same attempts. The list shows four until you ask for the rest, and clicking one opens its report. The table strikes those clicks through, but searching it changes no count. A screen reader hears "dead end" after each, and a first wrong turn that's struck through stays red.
- **What if?** counts a place where people expected an item as a correct destination too, and judges the same clicks again. The place is called supposed wherever it's given as right, and has a flask and a dashed edge in the headline and on the tree. A report keeps "It's really in" for the file's own answers. The figures, and the labels on the way to the place, follow the what-if with no mark of their own.
- **Replay** sends everyone through the tree at once. With over 600 attempts it draws an even sample, and says so. The table below replays one person, beside the screen that they saw.
- **Take the test** lets you try a task yourself. Your attempt is judged and replayed, but isn't added to the figures. Trying another task there doesn't change the chosen task or the headline.

In high contrast (forced colors), whatever is chosen is filled with the theme's highlight, as are a replay's latest click and next press. Branches, bars, dots and the keys' swatches keep their own colors.

### Comparing two rounds

**Compare with a later round** opens a second file, under the same rules. The open study is Before, and the new one is After. The sample offers a made-up second round. Each round has the whole dashboard, and the comparison has what follows. It ignores the outcome and the what-ifs, and has no dead ends.

- **Tasks and kinds of user pair** by names that read the same. Tasks keep Before's order, and one with no pair is listed apart, under its round. "Prompt changed" means that the words shown to volunteers read differently.
- **Labels pair** by whole addresses that read the same. Where either menu has look-alike siblings, those only pair by their exact spelling, and what's under them only pairs if they do. So a renamed or moved label is two labels, as is everything under it, and each is "not in this menu" in the other round.
- **Points** are the difference of the two rates as they're shown. A round with no attempts has no rate, and then there's no difference.
- **Verdicts** use the N−1 test. Say a of m found it Before, and b of n After, with N = m + n and F = a + b. It's "Too few" if m or n is under 5. Else it's "Better" or "Worse" if (N − 1)(an − bm)² is more than 3.84 × m × n × F × (N − F), and otherwise "Could be chance".
- **Overall** pools the paired tasks that have attempts in both rounds. It has no verdict, since one person does many tasks.
- **Choose a kind of user** from either round to narrow all of it. A round that lacks that kind has no attempts.
- **Choose a task** to see each round's destinations, and every label that was a first wrong turn in either, largest sum first. Ties keep the order of Before's menu, and then After's.
- **Click a count** to open that label's report in that round, for that task. That clears the outcome and the task's what-ifs, so that the report has the count that was clicked. Behind a 0, the report may only have other tasks, and it covers everyone if that round lacks the chosen kind.

Leaving a round's dashboard ends any replay. A visit to the comparison keeps all that's picked out for the round that you came from. Going to the other round keeps the outcome, and the task, kind and label where they pair, but drops the what-ifs. Swapping the rounds leaves what's picked out with its own study, and removing or replacing After keeps what going to Before would.

### What the tab and the address keep

Your files stay in the browser, for as long as the tab does. **Open a study** replaces both rounds, and clears what's picked out. If the tab holds a file that's now refused, the page shows the other round alone, or else the sample. It gives the line and the reason until you open another study or dismiss them, and dismissing them drops the tab's copy of that file.

The address has the filters, the label, the what-ifs, and which of Before, After and the comparison is showing. So Back undoes those, and a link shows the same view of the same study. They come after the `#`, which a browser doesn't send to the site's host. An older link that has them after a `?` still works.

### What stays in view

- **The panel** stays beside whatever part of the tree or the table is showing, and scrolls within itself, in a window over 1010 pixels wide. In a narrower one, the ranking is below the tree, and a report rises from the foot of the window.
- **A label that's clicked on the tree** stays where it is. If its report would cover it, or start too low to be read, the report floats at the top of the window until scrolling makes room.
- **A label that's reached in another way** is scrolled into view, clear of the toolbar and the panel, unless it's there already. That goes for the ranking, the dead ends, a report, the keyboard's focus, and a count in the comparison, which also scrolls to its task in the report. A link or Back selects a label without scrolling to it. When the focus moves to a label, an open report stays open, and keeps off that label in place of the selected one.
- **The dead ends** are scrolled into view and get the focus from the link beside the ranking's title, however long the ranking is.
- **A task's details** in the comparison are scrolled into view when it's chosen, and have the focus until they're closed. The comparison needs no sideways scrolling from 390 pixels wide up.
- **The tree's labels** are as wide as their words and counts need, up to 220 pixels, and only then are the words cut short. While some of the tree is hidden to the left or right, that side has a button that scrolls it. The button keeps to the middle of the window, or as near as the tree reaches, in a margin of its own.
- **The table** shows every row in full in a window 1280 or more wide. Long names wrap, and a word that's too long for its column is broken. Path has at least two fifths of the width, and a volunteer's name has room for the word "Participant".
- **A long screen in "Take the test"** scrolls by wheel, swipe or keyboard, and says "More below" until its end shows. "Try another task" and Close stay in view. Each screen opens at its top, after Back too, and a task starts at its prompt.
- **One person's replay** keeps their dot, their verdict, their latest click and the next press on their screen in view as it plays. A selected label stops that, but one that only has the focus doesn't. A narrow window leaves out the screen. Once the replay is paused or over, the scrolling is yours until you move it to another click. One person's dot passes over the labels, and a crowd's dots pass under them.

## Known limits

- Stet's pages are experimental, and this one has only been tried in Chromium. High contrast and touch were only emulated.
- A missing `Task` line isn't always caught. If the task above it has no attempts, the two tasks' answers are pooled. If the `Answer` lines are missing too, the attempts are judged as the earlier task's. Those slips are only noticed if both tasks have a prompt, or if a volunteer ends up with two attempts.
- A volunteer can be under different kinds of user in different tasks.
- Anything after `Menu:` on its line is ignored.
- Of several files that are dropped at once, only the first is opened.
- A link doesn't carry your own study or a later round, so a new tab shows the sample alone. The link works once it's pasted into a tab that has the study open.
- Back doesn't undo opening, swapping, replacing or removing a file. It applies the old address, with its what-ifs, to whichever study it then shows.
- Percentages are rounded one by one, so they may not add up to 100.
- The table's search doesn't find "None".
- A right-to-left label can scramble the order of a what-if's notice.
- In the comparison, a second task's long details can open partway down.
- In a narrow window, a report that covers all of one edge of the tree also covers the button that scrolls that way.

## What's proved

These hold for any menu, and any path that can be clicked in it. They cover the working out, and not the drawing. The claims are in site/src/rules, and promises.stet has most of those about harm.

**Verdicts**

- Every attempt has exactly the outcome in the table above, and the four outcomes' counts add up to the number of attempts.
- An attempt has at most one first wrong turn. The person was on a right path until that click, which took them off it. A direct attempt has none, and a wrong attempt always has one.
- A click is a dead end if, and only if, it was wrong and the next click undid it.
- A click that brings someone closer to any of the task's destinations is never wrong or a dead end.
- Within one task, a label on a right path is never counted as astray, as a wrong turn or as a dead end, whatever the other filters are. Nor does its report say that it wrongly attracts that task.

**What-ifs**

- A what-if adds its item to its task's supposed places, and changes nothing else in the study, not even the task's own answers.
- A click toward that item is then never wrong, and choosing it is a success.
- Giving a task another destination never makes a click wrong, takes away a success, or changes a verdict in another task.

**Figures**

- A filter picks just the attempts that match all of its parts.
- A label's figures count the attempts that opened it, first went wrong there, ended there or hit it as a dead end, with none counted twice.
- The ranking gives each lure the same figure as the tree does, and adds up to the number of attempts that went astray.
- A report says that a label wrongly attracts a task if, and only if, someone opened it by mistake in that task. It calls the label the right way if, and only if, it's on a right path and someone tried the task. Both go by the attempts that the filters leave.
- A report's counts are right, including where people backed out and where they expected the item. For a task that the label wrongly attracts, those places come from the people who opened it. For one that it's right for, they come from all who tried the task.
- The ranking, the dead ends and the lists of places leave out no label and repeat none, and are in the order given above.
- A percentage is the nearest whole number, except that it's 0 only for nobody and 100 only for everybody.
- No two labels under Home get the same name for the ranking, and a numbered name is never another label's real name or address. Choosing between the short name and the address is only tested.

**Comparing rounds**

- A task's verdict and points, and Overall, are just as the rules above give them. Points are never negative beside Better, or positive beside Worse.
- Swapping the rounds pairs the same tasks with the same counts. It exchanges Better and Worse, and changes no other verdict.
- A round's counts of outcomes and of first wrong turns come from that round's study alone, judged by its own menu and destinations, for the chosen kind of user.
- Tasks are paired, ordered and listed apart as above. This relies on a file being refused if two of its own tasks read the same, which is only tested.
- Two labels only pair if they read the same and their parents pair. That labels which should pair do, and that look-alike siblings need their exact spelling, are only tested.
- A task's details list every label that was a first wrong turn in either round, largest sum first. A label is "right path" only where it's on one, and "not in this menu" only if it has no pair. That none is listed twice, and the order of ties, are only tested.
- Going to the other round treats the outcome, the what-ifs, the task and the label as above. What it does with the kind is only tested.

**Replays**

- After each click, a dot belongs to the label that its person was on. It's marked astray for as long as that label is off every right path, and takes their outcome once they've ended.
- Up to 600 attempts all get a dot. If there are more, between 301 and 600 of them do, evenly spaced.

**Files and links**

- No file makes the reader crash. It's either refused, or gives a study whose paths can be clicked and whose tasks each have a destination.
- Names that read the same are one volunteer or one kind of user, and no volunteer has two attempts at one task. That other names stay apart is only tested.
- Once an attempt has been read, no later line changes its task's answers.
- A step in a path is never taken for any label but the one that the rule above gives. Splitting a path into its steps, and accepting every step that has such a label, are only tested.
- No address selects a task, a label or a what-if that the study can't have. That it selects the right ones is only tested.
- The page's code makes no request, which the compiler checks. **That a study's names stay after the address's `#` is only tested.** The compiler lets just one function ask the router for an address, but doesn't stop a link or the browser's own history calls from setting one.

The claims rely on a few short definitions, such as a label's parent and which clicks go back. Only reading a file is proved never to crash. Elsewhere, indexes and sums that aren't proved safe are checked as the page runs, and so is a study's consistency when a what-if is applied.

## What's only tested

Everything else is only tested. That includes which names read the same, that a good file is accepted and read as it was meant, and that each part of the page counts the right attempts and shows the answer.

A rule's tests are beside it in site/src/rules. The page's are in these folders of site/src/tests.

| Folder | Its tests check |
|-|-|
| dashboard | each figure, list and report, the what-ifs, and that a link, a reload and Back bring the same view |
| comparison | its figures for files of up to 1 MB, a task's details, changing round, and the keyboard |
| files | opening, refusing, keeping and swapping files, and this README's example |
| replay | the controls, one person's panel, and that their dot is in view in every frame |
| take_the_test | a visitor's verdict, and that a long screen can be reached by wheel, swipe and keyboard |
| in_view | that a label and its report can be seen, on menus up to the largest, in seven sizes of window |
| layout | where branches, dots and bars are drawn, and that long names fit |

The folder shared has the steps, readers, measures and studies that those use. Its model.tests is a plain model of the rules, which shares no code with the page. The dashboard and the comparison are compared with it on random studies, and with figures that were worked out by hand. Verdicts are also compared with a model that only counts distances.

The scripts in test/ check what's painted. colors.py checks that each mark has the color for its meaning, in light and dark, and that dead ends are struck through, but doesn't check contrast. contrast.py checks that in high contrast all words have a contrast of 4.5 to 1, what's chosen stands out, and marks keep their colors. dot.py checks in real time that nothing covers one person's dot.

## Working on the code

```sh
stet test           # needs Chromium, and takes about half an hour
stet test --scripts # also runs the scripts, which need Python 3.10 or later
stet prove
stet release        # writes the site to site/dist, to be served at the top of a site
```

| In site/src | It has |
|-|-|
| rules | the rules and their claims, with no page in them |
| rounds.stet | the files that the tab holds, which file_actions.stet opens, swaps and removes |
| address.stet | the address and its *scene*, which is a round's dashboard or the comparison |
| dashboard.stet | what's picked out. It keeps the verdicts from before the what-ifs private, so that no view can use them by mistake |
| replay.stet | what's being replayed |
| views | what's drawn. A *screen* is always one level of the menu, as a volunteer saw it |
| in_view | the scrolling that involves several views, each of which measures its own parts |
| sample.txt, sample_later.txt | the sample's two rounds |

The page uses Stet's look, data table, dialogs, tabs, tooltips, uploads and icons. These parts were left:

- **tree_view** draws an indented list, which has no room for traffic along its branches. It also shows several levels at once, where a volunteer sees one.
- **zoomable** starts by shrinking a picture to fit, which would make the labels too small to read or press on a phone. The tree scrolls sideways there.
- **panes** would only let the tree be made narrower than its words.
- **combobox** and **shortcuts** have little to do, since every choice is a button in view and Escape is the only shortcut.
- **toasts** go away, and the notice of a what-if has to stay for as long as it changes the figures. That of a refused study stays until it's dismissed.
