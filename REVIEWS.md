# Reviews

## 2027-01-08, at d6da279
Two small bugs were found. No verdict or par was wrong, and no link opened as the wrong order. "Early Bird" and "the three belts" are as in TICKET.md.

### What was tried
All of it was on the built page, in Chromium.
- 308 random written orders, against a separate model of README.md's rules. Every try, verdict, count of histories and par agreed, though only four were paradoxes. So did the par after each of 452 finishing touches, and the 82 links that were then opened.
- Finishing touches by mouse, touch and keyboard, and the form's place at 320, 390, 1000 and 1366 pixels.
- Odd text in a title and a story, through a reload and a link: NUL, a byte order mark, line separators, right-to-left text and half an emoji.
- Links that were repeated, altered, given a query, or followed by Back and Forward.
- Two tabs that edit or delete one order, a tab that comes back by Back after another has edited, and a change while the tries are running.
- Storage that's full, blocked, cut short or edited by hand, and 500 saved orders.

### Bugs
**1. A finishing touch in another tab wipes Undo, so a machine that was reset is lost.**
- Input: open Early Bird with the three belts laid, and click "Reset the room". In a second tab, edit it and move the deadline to tick 6. Go back to the first tab.
- Right answer: Undo brings back the three belts. README.md says that Undo lasts until the page is closed or reloaded, "or another tab changes that machine", and the second tab changed no piece.
- What happened: Undo is disabled, and the belts can't be got back. Raising the copiers or putting a crate on I1 does the same. Undo survives if the first tab was at Order 2 while the deadline was moved.

**2. An order with the same words, terms and par can be received twice.**
- Input: solve Early Bird with the three belts. Set the copiers to 1, then the trip flaps to 1, and copy the link. Set the copiers to 2 and back to 1, start again to win back the par of 3, and copy the link. In a fresh browser, open the first link and solve it, and then open the second.
- Right answer: it goes to the order that's there, with its belts and best score. README.md says so of "an order with the same words, terms and par".
- What happened: it opens unsolved, with no pieces, and "Your orders" has two Early Birds with the same slip, floor, stock and par. The first keeps its work.

### For the owner to decide
README.md names each of these gaps, so they aren't counted as bugs. Each was tried, and could hurt a user.
1. **Should links that are opened together all be kept?** Of four links opened at once in four tabs, three were lost, in ten runs out of ten. Their tabs showed Order 1 with no notice, and the link was gone from the address, so a reload couldn't bring it back. Of two links opened 100 ms apart, one was lost in two runs out of five, and at 300 ms none was. This is the limit on two tabs that save within milliseconds, but opening a folder of bookmarks could meet it.
2. **Should a touch that costs the par ask first, or be reversible?** TICKET.md says that raising any stock keeps the par, and README.md makes an exception. Take Early Bird with a bolted red flap facing north at E3, and bolted belts west at E2 and south at D2. Solve it with belts at B3 and C3, reset and reload. Raising the red stampers to 1 takes the par and the link. A notice comes afterward, and lowering the stock again restores nothing, so the author has to rebuild from memory. A crate on a square of the unseen machine is just as final.
3. **Should a step that Undo passes over be kept?** Lay the three belts, reload, and drag crates over them. Clear the crates and click Undo, and the belts come back. But if Undo was clicked while the crates were there, it seems to do nothing, and afterward neither Undo nor Redo brings them back.
4. **Should a saved par be checked?** With one belt deleted from the saved machine behind Early Bird's par, the page shows par 2 and offers a link, which the friend's browser refuses. Solving it again with three belts leaves it so. If a piece of a received order's par can't be read, the par and the link go with no notice. The slip then says that solving it brings them back, and it doesn't. Both need a damaged or edited save.

## 2027-01-08, a second look, at 14796e4
One bug was found. The code is as it was for the review above, so its two bugs and four questions stand, and weren't tried again.

### What was tried
All but the search for pars was on the built page, in Chromium.
- Paradoxes and playback, which the last review hardly reached: 315 random crowded rooms, of which 210 were paradoxes, against a separate model. Every verdict, try and pair of track captions agreed. So did the letters, the narration and the counts of raised flaps and deliveries, at every tick of every track. The try shown for a paradox always led back to itself.
- The twelve pars, by a search of every smaller machine in a separate model. None of orders 1 to 11 can be beaten. Nor can order 12 with belts, a red flap and a trip flap, but the rest of its stock wasn't searched.
- 1,440 random clicks, drags, keys and changes to the form, in the twelve and in copies of them. A reload changed nothing, and in the twelve, Undo and Redo retraced every step.
- A save, a link and an open tab from the build at 12f64a2, before finishing touches, used with this build.
- A par of 0 through a link and a reload, typing in the middle of a title with an input method, typing a deadline, and shortcuts under "Rules" or after a button is disabled.
- Double clicks and double taps on the list of orders and its buttons, and a phone held sideways. A double tap on a bin doesn't get past "Delete?", even where "Delete" comes up under the finger.

### Bugs
**1. A double click in "Your orders" also builds in the room behind it, which can break a machine or cost a par.**
- Input: in a window of 1366 by 768, solve Early Bird with the three belts, and click "Write an order" twice, so that the list has three orders. Go to Order 1, open "Your orders", and double-click the words "Early Bird" with a mouse.
- Right answer: Early Bird opens with its three belts as they were left. The player only chose an order, and never aimed at the room, which the list was covering.
- What happened: it opens with the belt at B3 turned south, with no notice, and starting it gives "Order not filled". With one or two orders in the list, a fourth belt is laid at B4. The change is saved, though Undo takes it back until a reload. A double click on the list's Close button did the same to Order 1, where it laid a belt at I4. Clicks that were 80, 150 and 300 ms apart all got through.
- While editing, Undo doesn't cover it. With two orders in the list, open Early Bird, reset the room, reload and click "Edit". Open "Your orders" with the page scrolled to the top, and double-click "Early Bird". A crate lands on B3, and the par, best score and link are gone, along with the machine that made them. With one or three orders, the crate lands on B4 or B2 with no notice, and goes out in the link.

### For the owner to decide
1. **Should the room always leave space to scroll on a phone that's held sideways?** README.md says that the whole room fits a phone, and that a drag on it has to lay belts. In a window of 667 by 331, the room is 639 by 355, so it can cover all but a strip of 14 pixels on each side. A swipe meant to reach "Start the machine" then builds instead. While editing Early Bird, one swipe up the middle put crates on E2 to E5, and took the par and the link.
