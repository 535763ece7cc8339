# Following the Proxy Votes

A page for scrutineers. Enter who has entrusted a vote to whom, and it follows every vote to the
person who casts it, separately for each ballot question. It checks the quorum, makes the voting
cards, explains every vote left unused, and takes each question's poll through to its result. It has
no server, and keeps one meeting in the browser.

It's written in Stet, whose pages are experimental. It has only been tried in Chromium.

    stet run --watch    # serves it at http://127.0.0.1:8080
    stet test           # runs the tests, which need Node 22.15 or later and Chromium
    stet prove          # proves the claims
    stet release        # writes the site to site/dist

## Using it

It opens on a made-up allotment society. **New** starts a blank meeting.

1. Write the questions, and set the chain length, the limit on votes held and the quorum.
2. **Add members** by typing or pasting a list. An indented name is nested under its holder. You can
   also drag a row onto a holder, or move it with Alt, Shift and an arrow.
3. Tick who is in the room. Click a name to mark instructions, withdrawals and the date of signing,
   and to see that vote's journey. For an unused vote, it offers changes that would make it count.
4. Look at the **Map**, print the **Voting cards** and the **Unused votes**, or compare
   **All questions**.
5. **Open the poll**, and say how the question is decided. Enter each card under **Returns** as it
   comes back, **Declare the result**, and print the **Result sheet** for the minutes.
6. If someone walks in meanwhile, **Admit a latecomer**. Their card is first under **Voting cards**,
   and then any holder's that it changed, each with **Print this card**. A mistaken admission is taken
   back under **Returns**.

In **Find a member**, **Holder** and **Admit a latecomer**, a whole name comes before any partial
match, even if it's typed without its accents. In a poll, a name from the opening comes before one of
today's, though Holder knows only today's. A row that would read like another gets a note or a number.
With nothing typed, Enter picks nobody until you've moved to a name. The searches over the two tables
pick nobody, and keep the table's order.

Changes can be undone until the page is reloaded, or another tab changes the meeting. **Download**
and **Open** keep a meeting in a file. Download a copy of anything that matters, since a browser
that crashes can lose the last minute's changes. If a save can't be read, the page offers it for
download until you discard it. The browser asks before you leave a dialog that you've typed in, or
changes that it couldn't save, but not a single field that you're still typing in. In Add members
and the question editor, Escape asks before it discards what you've typed, and Cancel doesn't.

If a tab has changes that it couldn't save, and another tab has saved since, it says so and saves
nothing until you choose which copy to keep. You can download the unsaved copy first. The one that you
don't keep is lost, and Undo doesn't bring it back. With no other tab's work at stake, it saves at the
next change.

## Polls

- A poll needs a quorum. It decides a motion, whose choice needs more than half, at least two thirds
  or at least three quarters of the deciding votes, or an election, in which most votes wins and a
  tie names the leaders. Deciding votes are those cast for any choice but the abstention, which can't
  be the motion's choice. With none, nothing is carried and nobody wins.
- Opening fixes the question's quorum, cards and unused votes, with their names, instructions and
  explanations. Only a latecomer's own vote can move after that. The question can't be reworded,
  removed or marked, ticks for all questions skip it, and it offers no suggested changes. Other edits
  affect only the questions without a poll.
- A returned card's instructed votes count as written. Its free votes go to the choices that you
  enter, in whole numbers from 0 and no more than it has, and the rest are blank. A card that isn't
  returned casts nothing, and the quorum stays as it was.
- Declaring locks the returns and admissions, and asks first if cards are out. **Reopen** unlocks them.
  **Cancel the poll** asks, discards them and the result, and lets the question follow the meeting again.
- Polls are saved with the meeting. A file whose poll breaks these rules is refused. Each poll keeps
  its own copy of the roll and forms, from which its cards are counted again when it's read. Ten polls
  of 2,000 members take about half of the 5 MB that Chromium allows.

### Latecomers

- While a poll is open, **Admit a latecomer** gives a card to a member who was eligible at the opening
  and wasn't in the room then. It has one free vote, their own, is marked as late, and can be printed
  by itself. It's returned and counted like any other. An admission is for that poll alone.
- No other vote moves. Those entrusted to a latecomer stay as they were at the opening, and so does
  the quorum, which has the number of latecomers beside it. The result sheet names them.
- **If a holder has the latecomer's vote, it leaves that holder's card,** with any instruction, since
  voting in person overrides a proxy and no vote counts twice. Nobody who was over the limit takes
  its place. The holder's card names the vote that has left it, and can be printed again. A holder who
  is left with no votes has no card.
- **If that card has been returned, the vote has been cast,** and the admission is refused. Take back
  the return, admit the latecomer, and enter the card again without their vote.
- An admission can be taken back while its card is out, and the vote is then as it was at the opening.
  **That's refused while the card that the vote would go back to has been returned.** The page names
  that card. Take back its return first.
- It's the opening that decides who can be admitted, so someone who has since been removed or marked
  as not eligible still can be. Nobody is admitted if a second tab declares or cancels the poll first.
- The quorum's bar and its key stay as they were at the opening. The cards, the totals, the unused
  votes and the count of instructions follow the admissions.

## The rules

The proofs cover the count and the edits that one tab makes. What the page shows, what it makes of
your clicks, saving, undoing and using two tabs are only tested. A proof says that an answer is right
if there is one, and not that the page never stops with an error.

The claims are in `site/src/rules/`: in `promises.stet`, in `separation.stet`, and beside the code.
Those on which controls may make which edits are in `site/src/app.stet`. The claims on what may change
a member, a question, a limit or a poll also cover edits that are added later.

### Proved of the count, for every meeting and question

For a question that has a poll, these hold of the meeting as it was at the opening.

- No vote is on the cards twice, and no vote that counts is left off them. Only eligible members'
  votes count, and only someone in the room casts one.
- An eligible member who attends votes in person, whatever their form says.
- A vote moves only by forms that haven't been withdrawn, and stops at the first person who is in the
  room. An eligible member's vote counts only if it gets there within the chain length, and then
  only the holding limit can stop it. Following the forms always ends, even if they go in a circle.
- A member's written instruction stays with their vote through every handoff. A vote is bound by the
  first instruction on its way, and by nothing else.
- No card has more votes for others than the limit, and a vote is turned away only when its holder
  is full. The forms that stand come before every one that their holder turned away: by day, then by
  time, with no time last, and then by order of entry.
- Those listed for a card as over the limit are exactly the ones whom its holder turned away.
- Each unused vote is given a kind of reason, such as "Chain too long", that is true of its path.
- The quorum is met exactly when enough of the roll's eligible members are represented.
- The count of instructions for a choice is the number of counted votes that are bound to it.
- Each question is settled separately. No attendance, withdrawal or instruction on one question can
  change what becomes of a vote on another.

### Proved of every meeting

Every edit keeps these. A file or a save is checked for them when it's read, and is refused if it
breaks one.

- Every member has a name, and no two differ only in case, outer spaces or how an accent was typed.
- No two forms have the same number, and a new form's comes after them all.
- A form names another member, and an instruction is one of its question's choices.
- There's a question. Each has a title, and two or more choices that aren't blank or repeated.
- A poll is on one of the questions, as that's worded, and had a quorum at its opening. Its rule names
  only that question's choices, and the motion's choice isn't the abstention.
- A return is for one of the poll's cards, and gives its choices no more than that card's free votes.
- A poll's latecomers were eligible at its opening, and weren't in the room then.

### Proved of the polls

A poll's steps are entering a return, admitting a latecomer, taking either back, declaring and
reopening.

- A poll starts with the meeting's names and wording, with every vote as the meeting counted it, and
  with no returns. That it starts with no latecomers is only tested.
- Only its own steps change a poll, apart from canceling it, New, Open, Undo, Redo and choosing between
  two tabs' copies. No step changes its opening, quorum or rule, or anything outside that poll.
- While a poll is declared, no step changes its returns or its latecomers. Undo can still take back
  the declaration, and so can keeping the copy of a tab whose save had failed.
- A question that has a poll can't be reworded or removed, and no attendance, withdrawal or instruction
  is marked for it. A form can still be replaced or removed.
- A return is taken exactly when it fits its card and the poll isn't declared, and it changes no other
  card.
- A poll can't be declared with a card out, unless that's agreed to.
- A latecomer is admitted exactly when the poll isn't declared, they were eligible and absent at the
  opening, they aren't admitted already, and their vote isn't on a card that has been returned. An
  admission is taken back exactly when the poll isn't declared, its card is out, and so is any card
  that its vote would go back to.
- A late card has just its holder's own vote, with no instruction. Every other card is as it was at the
  opening, without the latecomers' own votes. No vote is on the cards twice.
- Admitting a latecomer changes no other member's vote. No step adds a vote to a card that has been
  returned, or takes one off it. Neither an admission nor taking one back changes any choice's total.
- A choice's total is the instructed votes for it on the returned cards, and the free votes entered for
  it. Only free votes are blank. The totals and the blank, unreturned and unused votes add up to the
  number of members who were eligible at the opening.
- The outcome is exactly what the rule gives for those totals.

### Proved of the edits

- Renaming a member, marking their eligibility or attendance, and entering, correcting, withdrawing,
  instructing or removing their form each change just that. So correcting a date or a holder revives
  no withdrawn form, and a form that's withdrawn and restored has the instructions that it had.
- A new form has the next number, no withdrawals and the old one's instructions. It comes after every
  form of an earlier day and, having no time, after those already entered for its own.
- Adding a member, or a pasted list, changes nobody who is on the roll already. Removing one changes
  nobody else, except that the forms naming them go, and is refused unless that's agreed to.
- No edit gives a member a name that looks like another's, or a question two choices that look alike.
  A file or an older save may have either.
- Adding, rewording or removing a question changes no other question, nor anything marked for one.
- A form is withdrawn from a new question exactly when it's withdrawn outright. It becomes so just when
  a withdrawal leaves it withdrawn from every question with no poll, and stays so until it's restored
  for any of those, replaced or removed. Judging an older save's withdrawals is only tested.
- A written instruction and its question read as they did, unless the rewording is confirmed as
  meaning the same. Even then, one save can't give it the wording that another choice had.
- A suggested change sets the one mark or limit that it names, and nothing else.
- A member's name or eligibility, their form's holder or date, a question, and what's marked for it
  are changed only by the edits that are meant for them.
- A limit is changed only by the limits' fields, a suggested change that names it, New, Open, Undo,
  Redo or choosing between two tabs' copies. Setting one changes no other.
- The words for a vote with no instruction never look like one of the question's choices.
- In the list for choosing a member, no two rows' words look alike. Their order is only tested.

### Only tested

- **All that the page shows and prints.** The cards, the totals and the unused votes are read back
  and compared with a separate, plain count of two crowded societies, and with figures worked by hand.
- **That a click records what you meant.** For the member's panel, a drag, a tick, a suggested change,
  a new form, the question editor and the steppers, the whole saved meeting is compared with the one
  expected. Each limit's field is tested to set its own limit and no other.
- **Which names and choices look alike.** They do if they differ only in case, spacing, invisible
  characters, or the way that an accent, an apostrophe or a hyphen was typed. A misspelling, or a
  letter from another alphabet, makes a different member. A file or a save with names that look alike
  gets a warning, unless it's refused as above.
- **That you're asked** before a rewording of what members have written, a change of holder, removing
  a member whom others' forms name, or a move that would cost an instruction, and before work is
  replaced, discarded or left behind. Otherwise, removing a form, a member or a question doesn't ask,
  even if instructions go with it, but offers Undo.
- **That your answer is followed,** so that a new form has the day that you gave and no time, and loses
  its instructions only if you cleared them.
- **That every name in the outline is whole,** from 360 px up. The rest of its row wraps, or a long
  choice is shortened. Rows stop moving in after 12 levels of nesting, or 6 on a phone.
- **The warning of forms that are dated after today,** and whom it names.
- **That each view of a question shows its poll's opening,** and not the meeting as it now is. The
  totals, the words for the outcome and the result sheet are read back in the same way.
- **That the member you chose is the one admitted,** the reason that's given for a refusal, how each
  view shows latecomers, that the cards which an admission changes come first, and that each prints
  by itself.
- **Which rule is offered,** that the one you chose is used, and that a poll opens whenever it may.
- **That you're asked** before a poll is canceled, or declared with cards out, and that a return or an
  admission is dropped when a second tab overtakes it.
- **That no tab saves over work that it hasn't shown,** unless you agree. Two tabs edit and undo at
  random while the storage fills and is freed.
- **That a poll reads back the same,** even one from before there were latecomers, and that ten polls
  of 2,000 members can be saved.
- **That a sound question or file is accepted,** and that a saved meeting reads back the same.
- The wording of the explanations, and the names in them; that a suggested change makes the vote
  count, and whom it would push out; the outline's nesting; the map; how a pasted list is nested;
  undoing; and using two tabs.

The count itself is compared with the plain one too, on generated societies with three questions,
and on thousands of ties between three forms. A poll's totals and outcome are compared with a plain
poll, which puts each vote in one pile, with and without latecomers.

## Where the brief was silent

Check these against your own society's rules.

- **Chain length** counts handoffs, so 1 lets nobody pass a vote on, and 0 allows no proxies.
- **Votes held** leaves out the holder's own. It applies to the person in the room, and not to those
  who passed votes along. A vote that's turned away goes to nobody else.
- **Earliest signed** goes by each owner's own form, however the vote arrived. So a vote can stand
  when the later vote of the member who passed it on doesn't. On the same day, the time decides. A
  form with no time comes last, and then the order of entry decides. The page says when that happened.
- **The first instruction that a vote meets binds it.** If its owner wrote none, it follows the
  instruction of a holder who passes it on. A holder who attends is bound only by what others wrote.
- **A withdrawal** stops every vote that would have traveled on that form. Attendance, withdrawals and
  instructions are each marked by question. A new question starts with the last one's attendance,
  leaving out the questions that have a poll, unless every question has one.
- **A form is withdrawn outright** when you withdraw it from every question that then has no poll, at
  once or one by one. It's then withdrawn from each question that's added, whatever polls open
  meanwhile, until you restore it for any question or replace it. No other withdrawal reaches a new
  question, even if it comes to be the only one with no poll. To make that one outright, untick it and
  tick it again.
- **An older save or file** doesn't say which withdrawals were outright. As it's read, a form counts as
  withdrawn outright if it's withdrawn from every question with no poll, or from them all if each has
  one. That can be wrong either way if a poll was opened or canceled, or a question removed, after the
  withdrawal, so check the next question that you add.
- **An instruction follows its choice or its question when that's reworded.** The page asks whether
  the new words mean the same, and takes your word for it. A choice that's on a form can't be removed,
  or take another's wording in one save. If a second tab changes a question that you're editing, your
  draft starts over from that.
- **A vote with no instruction is marked "Free",** or "No instruction" if a choice is called that.
- **A member who isn't eligible** has no vote and is left out of the quorum, but may carry others'.
- **Two members may name each other,** so that whichever comes has both votes. Choose the holder in
  the member's panel, since a row can't be dragged into its own branch.
- **The quorum** is a headcount, or a percentage, more than half, one third or two thirds of the
  eligible members. Percentages and thirds round up, and an empty room is never a quorum.
- **A member's first form is dated today.** Giving them another holder asks whether it's a correction
  or a new form. A correction changes only the holder. A new form has the day that you give, no time,
  the next number and no withdrawals, and keeps the old one's instructions unless you clear them. For
  a new form that names the same holder, remove the old one first. The question is dropped if a second
  tab changes the form meanwhile.
- **A form that's dated after today** is accepted, and ranks by that date. A warning names its member
  until the date is changed or comes, by the device's own clock and time zone.
- **Moving a member to the top** of the outline removes their form, and asks first if it has a
  written instruction.
- **Removing a member** removes the forms that name them, even withdrawn ones. If there are any, the
  page asks first, and says whose they are.
- **A question with a poll shows the meeting as it was at the opening,** in its outline and map too,
  so its rows can't be moved and a latecomer isn't ticked. Its cards and result sheet keep the
  society's name and the question's number from then. The limits at the side, and the name, eligibility
  and form in a member's panel, are always today's.
- **A new or removed form** still loses its marks for a question that has a poll. That only shows if
  the poll is canceled.
- **A return that you're entering isn't recorded,** and the page says so, if a second tab cancels or
  declares the poll, or changes that card's votes or its return.

## Known limits

- **Undo goes back 200 changes,** and no further.
- **The list for choosing a member shows 50 matches at most.** Type more of the name to find the rest.
- **A question that's left open** can act on what a second tab has put in its place. If that tab starts
  another meeting, "Remove Maud Okafor?" removes someone else, and offers Undo. If it cancels a poll and
  opens it again, Declare declares the new one.
- **The message of a failed save can be dismissed,** and then nothing shows until you leave the page,
  or another tab saves.
- **Only one unreadable save is kept on offer.** A second stays in storage, out of reach, after the
  next edit. A tab on an older build may call a newer save unreadable, and Discard there erases the
  live meeting, so reload old tabs.
- **Two tabs that save within milliseconds** can lose one change, since a browser has no lock for that.
- **Undo doesn't say what it undid,** even if that's a declaration on another question.
- **Canceling a poll doesn't warn of the marks that its question missed.** A form that was withdrawn
  from "All with no poll" meanwhile, even outright, carries its vote there again.
- **Only "Abstain" is offered as the abstention.** For "Abstention" or any other word, choose it as the
  poll opens, or its votes are deciding ones.
- **Admitting someone who has since been removed,** or marked as not eligible, gives no warning.
- **Two polls' cards can have the same question number,** if a question was removed between them.
- **A member who isn't eligible can bind a vote** that they pass on, by their instruction.
- **Near names get no warning,** such as "Tom Bell.", or "1. Tom Bell" in a pasted list. In such a
  list, one stray space enters a form, and two columns become one name. Add members doesn't say how
  many forms it entered.
- **A tick can be missed** if you go straight to it from a date that moves the rows.
- **Each vote over the limit names every form that stood,** so with hundreds of forms for one holder,
  Unused votes can print on over a hundred pages.

## The code

`site/src/rules/` has the meeting, the count, the explanations and the polls, with no vars or views.
`site/src/state.stet` saves the meeting and keeps its history, `site/src/views/` draws it, and
`site/styles/` styles it.

It uses Stet's look, tree_view, data_table, zoomable, undo, uploads, icons, dialog, toasts, tabs,
menus, tooltips, shortcuts and combobox. It leaves these:

- sortable, since forms are ordered by their dates and not by hand.
- panes, since the side columns hold fields of a fixed width, and move away on a narrow screen.
- data_table, for the ticks in a member's panel, which are a form, and for the result sheet's figures,
  which are a list to print. Neither has anything to sort or search.
- data_table's grid, since a card's numbers are checked and recorded together, and not cell by cell.
