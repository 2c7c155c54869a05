# Lost in the Menu

A dashboard for a navigation test. It shows where people first left the right path through a menu, and which labels lured them there. It opens on a made-up study, in which 40 volunteers look for 8 things in a meal kit app.

    stet run --watch    # serves it at http://127.0.0.1:8080
    stet test           # needs Node 22.15 or later, and Chromium
    stet test --scripts # also checks what's painted, and needs Python 3.10 or later
    stet prove
    stet release        # writes the site to site/dist, to be served at the top of a site

It's written in Stet, whose pages are experimental. It has only been tried in Chromium.

## Using it

- **Click a task, an outcome or a kind of user** to redraw the tree with that traffic. A second click clears it.
- **Click a label** to see the tasks that it wrongly attracts, where people backed out, and where they expected the item to live.
- **Dead ends,** under the ranking, lists the wrong labels that people opened and at once left. The link beside the ranking's title goes straight there, and the table strikes those clicks through.
- **Replay** sends everyone through the tree at once. The table below it replays one person, beside the screen that they saw.
- **What if?** counts a place where people expected an item as correct too, and judges the same clicks again. The place is called supposed wherever it's given as right, and has a flask and a dashed edge in the headline and on the tree. A report keeps "It's really in" for the file's own answers. The figures, and the labels on the way to the place, follow the what-if with no mark of their own.
- **Take the test** yourself. Your attempt is judged and replayed, but isn't added to the figures. Trying another task there doesn't change the chosen task or the headline.
- **Compare with a later round** to see whether a new menu worked, as below.
- **Open a study** of your own. Of several files dropped at once, only the first is opened. The study stays in the browser, for as long as the tab does. If a tab holds a file that's now refused, it shows the sample, and gives the line and the reason until you open another study or dismiss that. Dismissing it drops the tab's copy of the file.

The filters, the label and the what-ifs are in the address, so Back undoes them and a link shows the same view of the same study. They come after its `#`, which a browser doesn't send to the site's host.

A link doesn't carry your own study, or a later round. In a new tab it shows the sample alone, and opening your file there clears the selection. The link works once it's pasted into a tab that has the study open.

## Comparing two rounds

**Compare with a later round** opens a second file, with the same format, limits and refusals. The open study is Before, and the new one After. The sample offers a made-up second round. You can swap the rounds, and replace or remove After. Both last as long as the tab does, and "Open a study" ends the comparison.

- **Tasks** pair by names that read the same, in Before's order. "Prompt changed" means that the words shown to volunteers read differently. A task with no pair is listed apart, under its round.
- **Points** are the difference of the two rates as they're shown. A round with no attempts has no rate, and then there's no difference.
- **Verdicts** use the N−1 test. Say a of m found it Before, and b of n After, with N = m + n and F = a + b. It's "Too few" if m or n is under 5. Else it's "Better" or "Worse" if (N − 1)(an − bm)² is more than 3.84 × m × n × F × (N − F), and otherwise "Could be chance".
- **Overall** pools the paired tasks that have attempts in both rounds. It has no verdict, since one person does many tasks.
- **Choose a task** to see each round's destinations, and every label that was a first wrong turn in either, largest sum first. Ties keep the order of Before's menu, and then After's.
- **Labels** pair by whole addresses that read the same. Where either menu has look-alike siblings, those only pair by their exact spelling, and what's under them only pairs if they do. **So a renamed or moved label is two labels,** as is everything under it. Each is "not in this menu" in the other round.
- **Click a count** to open that label's report in that round, for that task. That clears the outcome and the task's what-ifs, so that the report has the count that was clicked. Behind a 0, the report may only have other tasks, and it covers everyone if that round lacks the chosen kind of user.
- **A kind of user** from either round narrows all of the comparison. Kinds pair as tasks do, and a round that lacks the chosen one has no attempts. The comparison ignores the outcome and the what-ifs.

Before and After each have the whole dashboard. Going to the other round keeps the outcome, and the task, kind and label where they pair. It ends any replay and drops the what-ifs. A visit to the comparison ends a replay too, but keeps the rest for the round that you came from. The address holds which of the three is showing.

A swap leaves what's picked out with its own study. Removing or replacing After keeps what going to Before would. Back doesn't undo any of those, just as it doesn't close a study. Back after a swap or a removal applies the old address, with its what-ifs, to whichever study it then shows. If a tab holds two files and one is now refused, the other is open alone, and the page gives the reason.

## What stays in view

- In a window over 1010 pixels wide, the panel stays beside whatever part of the tree or the table is showing, and scrolls within itself. In a narrower one, the ranking is below the tree, and a report rises from the foot of the window.
- A label that's clicked on the tree stays where it is. If its report would cover it, or start too low to be read, the report floats at the top of the window until scrolling makes room.
- The link to the dead ends scrolls them into view, however long the ranking is, and gives them the focus.
- A label that's picked from the ranking, the dead ends or a report is scrolled into view, unless it's there already. A link or Back selects a label without scrolling to it.
- A task that's chosen in the comparison has its details scrolled into view, and they take the focus until they're closed. A count scrolls to its label, and to its task in the report.
- A label that gets the keyboard's focus is scrolled into view, clear of the toolbar and the panel. An open report stays open, and keeps off that label from then on, in place of the selected one.
- A label on the tree is as wide as its words and its count need, up to 220 pixels, and only then are its words cut short.
- While some of the tree is hidden to the left or right, that side has a button that scrolls it. The button keeps to the middle of the window, or as near as the tree reaches, in a margin of its own. In a narrow window, a report that covers all of that edge of the tree covers the button too.
- In a window 1280 or more wide, every row of the table shows in full, and long names wrap. Path has at least two fifths of its width, and a volunteer's name has room for the word "Participant". A word that's too long for its column is broken.
- In "Take the test", a screen that's too long for the window scrolls by wheel, swipe or keyboard, and says "More below" until its end shows. "Try another task" and Close stay in view. Each screen opens at its top, after Back too, and a task starts at its prompt.
- The comparison needs no sideways scrolling from 390 pixels wide up.
- The tree keeps one person's dot in view all along its way, unless a label is selected. A label that only has the keyboard's focus doesn't stop that. The dot passes over the labels, where a crowd's dots pass under them.
- While one person's replay plays and no label is selected, their verdict and their latest click are in view, and so is the next press on their screen. A narrow window has no room for the screen, and leaves it out. A replay that's paused or over leaves all the scrolling to you, until you move it to another click.

In high contrast (forced colors), whatever is chosen is filled with the theme's highlight, as are a replay's latest click and next press. Branches, bars, dots and the keys' swatches keep their own colors.

## The rules

A label is *on a right path* if it is one of the task's correct destinations, or has one under it.

| Outcome | The person |
|-|-|
| Direct | chose a correct destination, and never went back |
| Roundabout | chose a correct destination, having gone back at least once |
| Wrong | chose any other item, even after passing through a correct one |
| Abandoned | gave up, even while on a correct one |

The brief left these open, so they were decided here:

- The *first wrong turn* is the first click that opens a label off every right path. A roundabout attempt can have one too.
- Going back is never a wrong turn, since it may be the way to another destination. So a roundabout or abandoned attempt may have none.
- Someone *backed out at* a label if they opened it and at once went back. They *expected* an item where they wrongly chose it.
- Figures count attempts, not clicks. Opening a label three times adds one to its traffic.
- A label's report covers every task, even while one is chosen. The success rates of tasks and kinds of user ignore the chosen outcome.
- Where a label's words occur more than once in the menu, Home included, the ranking and the table's first wrong turns give its whole address. Capitals count, as do letters of different alphabets that look alike, but extra spaces, zero-width spaces (U+200B) and how an accent was typed don't. If two addresses still read the same, the later one is numbered, as in "My Box (2)".
- Names of volunteers, kinds of user and tasks are compared in the same way. Two spellings that read the same are one volunteer or one kind, and can't be two tasks. A name with nothing but spaces in it, zero-width or not, is blank.
- Percentages are rounded one by one, so they may not add up to 100.

### Dead ends

A click is a *dead end* if it opens a label off every right path, and the next click goes back. Going back twice in a row doesn't make its parent one too, and giving up on a label isn't going back.

**A label on a right path is never a dead end for that task,** even if someone opened it and at once went back. A dead end is a wrong click, and a step toward any destination is never marked as wrong. That goes for a supposed place too. The label's report still says that they backed out there.

- The list covers the same attempts as the ranking, and names labels as it does. The commonest comes first, and ties keep the menu's order. It shows four until you ask for the rest, and clicking one opens its report.
- An attempt can hit several, but adds at most one to each. A count is the number of the table's attempts in which that label is struck through, before any search.
- A screen reader hears "dead end" after each click that's struck through. A first wrong turn that's struck through stays red.
- Before and After each have their own dead ends, and the comparison has none.

## Known limits

- In the comparison, a second task's long details can open partway down.
- A right-to-left label can scramble the order of a what-if's notice.
- The table's search doesn't find "None".
- A volunteer can be under different kinds of user in different tasks.
- Anything after `Menu:` on its line is ignored.

## What's proved

These hold for any menu, and any path that can be clicked in it. The claims are in site/src/rules, and promises.stet has most of those about harm. Two gaps run through all of them:

- **The proofs cover the working out, and not the drawing.** That each part of the page counts the right attempts, with the what-ifs applied or left out as it should, and shows the answer, is only tested.
- **Which names "read the same" is only tested.** That means ignoring extra spaces, zero-width spaces and how an accent was typed, and nothing else.

**Verdicts**

- Every attempt has exactly one outcome, as in the table above, and the four outcomes' counts add up to the number of attempts.
- An attempt has at most one first wrong turn. The person was on a right path until that click, which took them off it.
- A direct attempt has no wrong turn, and a wrong attempt always has one.
- A click that brings someone closer to any of the task's destinations is never marked as wrong.
- Within one task, a label that leads to a destination is never counted as astray or as a wrong turn, whatever the other filters are. Nor does its report say that it wrongly attracts that task.

**What-ifs**

- A what-if adds its item to its task's supposed places, and changes nothing else in the study. The task's own answers stay as the file gave them.
- A click toward that item is then never marked as wrong, and choosing it is a success.
- Giving a task another destination never makes a click wrong, takes away a success, or changes a verdict in another task.

**Figures**

- A filter picks just the attempts that match all of its parts.
- A label's figures count the attempts that opened it, first went wrong there, or ended there. An attempt adds at most one to each.
- The ranking gives each lure the same figure as the tree does, and adds up to the number of attempts that went astray.
- A report says that a label wrongly attracts a task if, and only if, someone opened it by mistake in that task. It calls the label the right way if, and only if, it's on a right path and someone tried the task. Both go by the attempts that the filters leave.
- A report's counts are right, including where people backed out and where they expected the item. For a task that the label wrongly attracts, those places come from the people who opened it. For one that it's right for, they come from all who tried the task.
- The ranking and the lists of places leave out no label and repeat none, and the commonest comes first.
- A percentage is the nearest whole number, except that it's 0 only for nobody and 100 only for everybody.
- No two labels under Home get the same name for the ranking, and a numbered name is never another label's real name or address. Choosing between the short name and the address is only tested.

**Dead ends**

- A click is a dead end if, and only if, it opened a label with none of the task's destinations in it, and the next click undid it.
- A click that brings someone closer to a destination is never one. While a task is chosen, no label on its right paths is listed, whatever the other filters are.
- A label's count is the number of attempts that have such a click on it, so an attempt adds at most one. The list leaves out no label and repeats none. The commonest comes first, and ties keep the menu's order.
- That the table strikes through just those clicks, and that the list covers the table's attempts, are only tested.

**Comparing rounds**

- A task is "Too few" if, and only if, a round has under 5 attempts at it. Otherwise it's Better if its rate rose and its counts pass the N−1 test, Worse if the rate fell and they pass, and else "Could be chance".
- Swapping the rounds pairs the same tasks with the same counts. It exchanges Better and Worse, and changes no other verdict.
- Points are the difference of the rounded rates. They're never negative beside Better, or positive beside Worse.
- A round's counts of outcomes and of first wrong turns come from that round's study alone, judged by its own menu and destinations, for the chosen kind of user.
- Two tasks pair if, and only if, their names read the same. The pairs keep Before's order, and the other tasks are listed apart. This relies on a file being refused if two of its own tasks read the same, which is only tested.
- Overall adds up just the pairs that have attempts in both rounds.
- Two labels only pair if they read the same and their parents pair. That labels which should pair do, and that look-alike siblings need their exact spelling, are only tested.
- A task's details list every label that was a first wrong turn in either round, largest sum first. A label is "right path" only where it's on one, and "not in this menu" only if it has no pair. That none is listed twice, and the order of ties, are only tested.
- Going to the other round keeps the outcome, drops the what-ifs, and takes the task and the label to their pairs. Doing so for the kind is only tested.

**Replays**

- After each click, a dot belongs to the label that its person was on. It's marked astray for as long as that label is off every right path, and takes their outcome once they've ended. Where it's drawn, and how it gets there, are only tested.
- Up to 600 attempts all get a dot. If there are more, between 301 and 600 of them do, evenly spaced.

**Files and links**

- No file makes the reader crash. It's either refused, or gives a study whose paths can be clicked and whose tasks each have a destination. That a good file is accepted, and read as it was meant, is only tested.
- Names that read the same are one volunteer, or one kind of user. That other names stay apart is only tested.
- No volunteer has two attempts at one task, even under two names that read the same.
- Once an attempt has been read, no later line changes its task's answers.
- A step in a path is never a guess. It opens a label on that screen which is spelled exactly so, or else the only one there that reads the same. Splitting a path into its steps, and accepting every step that has such a label, are only tested.
- No address selects a task, a label or a what-if that the study can't have. That it selects the right ones is only tested.
- The page's code makes no request, which the compiler checks. **That a study's names stay after the address's `#`, where the site's host can't see them, is only tested.** The compiler lets just one function ask the router for an address, but doesn't stop a link or the browser's own history calls from setting one.

### Where the proofs stop

The claims rely on a few one-line definitions, such as a label's parent and which clicks go back. Only reading a file is proved never to crash. Elsewhere, indexes and sums that aren't proved safe are checked as the page runs, and so is a study's consistency when a what-if is applied.

## What's only tested

Everything that isn't listed above is only tested.

- **What the page says.** model.tests is a plain model of this README's rules, which shares no code with the page. agreeing.tests draws small studies with several destinations, what-ifs and filters. It compares the rates, the tree, the ranking, the dead ends, the table, the reports, the replays and a visitor's attempt with the model. Other tests read back a study that was worked out by hand. Verdicts are also compared with a model that only counts distances.
- **What the comparison says.** contrasting.tests compares it with the model on drawn pairs of rounds, and opens two files of nearly 1 MB. Other tests read back two rounds that were worked out by hand, move among the three screens, and try the keyboard, and long names in windows from 390 to 2560 wide.
- **The dead ends on the page.** dead_ends.tests reads back the list, the strokes and what a screen reader gets, for a study that was worked out by hand. It also tries two rounds, 20,000 volunteers, and the link to the list in seven sizes of window.
- **What each control changes,** and that a link, a reload and Back bring the same view, even if names have signs such as `&` or `#`.
- **Opening a study:** the format, its limits, that a menu is nested as an editor shows it, which invisible characters are refused in an indent, what a refusal says, also after a reload, that a refused file changes nothing, and that a study stays in its own tab. The same goes for a later round, and for swapping, replacing and removing one.
- **The layout, and what stays in view.** Branches, dots and bars are measured in Chromium. Labels are clicked and picked, and people replayed, on random menus up to the largest, in seven sizes of window, to check that each can be seen with its panel. Whole replays are watched frame by frame, and test/dot.py checks in real time that nothing covers the dot. Tab and the tree's buttons are tried in the same windows, and the table with long names in windows from 1280 to 2560 wide.
- **Taking the test.** taking.tests only presses what it has scrolled into view, by wheel, swipe and keyboard, on long and wordy screens in seven sizes of window.
- **The colors.** test/colors.py checks, in light and dark, that what's right is green, what's astray is orange, a first wrong turn is red, and each outcome has its own color. It looks at the branches, the key, the bars, the table's paths and the dots, and doesn't check contrast. It also checks that dead ends have a line through them, and keep their colors.
- **High contrast.** test/contrast.py emulates forced colors, in light and dark. On the dashboard, in a replay and in the comparison, it checks that all words have a contrast of 4.5 to 1, that what's chosen stands out, and that bars and swatches keep their colors. A real contrast theme hasn't been tried.

The tests on drawn studies and menus take about half an hour.

## A study's file

    # A line like this is a comment.
    Study: Corner shop
    Menu:
      Food
        Pears
      Offers
    Task: Buy pears
    Prompt: You'd like some pears.
    Answer: Food > Pears
    Attempt: Ann | New | Offers > .. > Food > Pears | chose
    Attempt: Bo | Regular | Food | gave up

Indent labels to nest them, with spaces or tabs. A file is refused if it mixes them so that a label's place would depend on the editor. A comment's `#` has to start its line, since an indented one in the menu is a label. A task can have one `Prompt`, and without it people are shown the task's name. Give an `Answer` line for each correct destination, which has to be a label with nothing under it. An attempt has a name, a kind of user, a path in which `..` is Back, and an ending. A file can have up to 1 MB, and 400 labels on 10 levels. A replay of more than 600 attempts draws an even sample of them, and says so.

A label is refused, with its line, if an *invisible character* comes before or among the spaces or tabs that indent it. One that comes after the whole indent is part of the name. These count as invisible:

- Unicode's "default ignorable" characters. Among them are the zero-width spaces and joiners (U+200B to U+200D, U+2060, U+FEFF), the direction marks (U+200E, U+200F, U+202A to U+202E, U+2066 to U+2069), the soft hyphen (U+00AD), variation selectors and Hangul fillers.
- Control characters other than the tab, the line and paragraph separators (U+2028, U+2029), and blank Braille (U+2800). Those that are a kind of space, such as a form feed, belong to the indent even at its end.

A line is skipped if it has nothing but spaces and the zero-width characters U+200B, U+200C, U+200D, U+2060 and U+FEFF. Any other line of the menu that looks blank is refused in the same way, since the labels after it could go under it.

In an `Answer` or an `Attempt`, a step means the label there that's spelled exactly so, or else the only one there that reads the same. If several read the same and none is exact, the file is refused. Capitals count.

A volunteer can have one attempt at each task. A second is refused, whatever its path or kind of user, so two people who share a name need different ones in the file.

A task's answers come before its attempts. An `Answer` after one is refused, as a second `Prompt` is, since a `Task` line is probably missing. **That can't catch every missing `Task` line.** If the task above it has no attempts, the two tasks' answers are pooled. If the `Answer` lines are missing too, the attempts are judged as the earlier task's. Those slips are only noticed if both tasks have a prompt, or if a volunteer ends up with two attempts.

## The code

site/src/rules has the rules, with no page in them. rounds.stet holds the tab's files, dashboard.stet and replay.stet hold the rest of the state, viewport.stet keeps things in view, site/src/views draws it, and sample.txt and sample_later.txt are the made-up study's two rounds. The verdicts from before the what-ifs are private to dashboard.stet, so that no view can use them by mistake.

The page uses Stet's look, data table, dialogs, tabs, tooltips, uploads and icons. These parts were left:

- **tree_view** draws an indented list, which has no room for traffic along its branches. It also shows several levels at once, where a volunteer sees one.
- **zoomable** starts by shrinking a picture to fit, which would make the labels too small to read or press on a phone. The tree scrolls sideways there.
- **panes** would only let the tree be made narrower than its words.
- **combobox** and **shortcuts** have little to do, since every choice is a button in view and Escape is the only shortcut.
- **toasts** go away, and the notice of a what-if has to stay for as long as it changes the figures. That of a refused study stays until it's dismissed.
