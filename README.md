# Following the Proxy Votes

This page is for scrutineers, the people who check a society's election. You enter who has entrusted
a vote to whom, and it follows every vote to the person who casts it. It checks the quorum, makes
the voting cards, explains every vote left unused, and takes each ballot question through to its
result. It has no server, and keeps one meeting in the browser.

- The **roll** is the list of the society's members.
- A **form** is the paper by which a member passes their vote to another member. It may have a
  written **instruction** on how to vote. A vote with no instruction is **free**.
- A **holder** is the member whom a form names. A holder who is absent too may pass the vote on, by
  a form of their own. Each of these steps is a **handoff**.
- A **card** lists the votes that one person in the room may cast on one question.
- A **poll** is the voting on one question. Its **opening** fixes the cards, and a card that comes
  back is a **return**.

## Starting it

The page is written in Stet, whose pages are experimental, and has only been tried in Chromium. You
need Stet and Node 22.15 or later. Run this in the project's folder, and open http://127.0.0.1:8080.

    stet run --watch

## An example, from the roll to a result

The page opens on a made-up allotment society. If you've changed that, choose **New** and then
**Sample meeting**. We'll decide question 1, "Raise the plot rent by £5".

1. **Read the roll.** The **Outline** has each member nested under their holder, and a tick for
   those in the room. The page says that 13 of 20 eligible members are represented, which is just
   enough for the quorum. Of those, 5 vote in person and 8 by proxy, and 7 votes are unused.
2. **Ask why a vote is unused.** Click Priya Nair. Her vote reaches Maud Okafor, who may hold 3
   votes for others, but Tom Bell, Ines Duarte and Hugh Lind signed earlier.
3. **Look at the Voting cards.** There are 6. Maud's has 4 votes: her own and Hugh's are free, Tom's
   must go For, and Ines's must go Against.
4. **Open the poll.** The page offers a motion in which For needs more than half, and Abstain
   decides nothing. Press **Open with this rule**.
5. **Enter the cards** under **Returns**. You give only the free votes, and the page adds the
   instructed ones. For Maud's card, press **Enter…**, type 1 for For and 1 for Against, and press
   **Record the return**. Each of the others takes one press.

   | Card | You enter | For, so far | Against, so far | Abstain, so far |
   |-|-|-|-|-|
   | Maud Okafor | 1 For and 1 Against | 2 | 2 | 0 |
   | Dev Raman | All For | 5 | 2 | 0 |
   | Sofia Petrov | All Against | 5 | 3 | 0 |
   | Jonah Pike | All For | 6 | 3 | 1 |
   | Alice Thorne | All For | 8 | 3 | 1 |
   | Rosa Quill | All Against | 8 | 4 | 1 |

6. **Admit a latecomer.** Walter Finch walks in, so type his name and press Enter. Enter his card as
   All Against.
7. **Declare the result.** It's Carried, with 8 For, 5 Against, 1 Abstain and 6 unused. The
   **Result sheet** appears, to print for the minutes.

## Setting up your own meeting

1. Choose **New** and then **Blank meeting**. Write the questions, and set the society's three
   limits, which are **Chain length**, **Votes held** and **Quorum**.
2. **Add members** by typing or pasting a list. An indented name is nested under its holder. You can
   also drag a row onto a holder, or move it with Alt, Shift and an arrow.
3. Tick who is in the room. Click a name to open that member's panel, where you mark instructions,
   withdrawals and the date of signing, and see their vote's journey. For an unused vote, it
   suggests changes that would make it count.
4. Look at the **Map**, compare **All questions**, or print the **Voting cards** and the
   **Unused votes**. Then take each poll as in the example.

**Download** and **Open** keep a meeting in a file. Download a copy of anything that matters.

## The rules

Societies differ, so check these against your own society's rules.

Each rule is listed as proved or as only tested. A rule that's **proved** has been shown by Stet's
prover to hold for every meeting. A rule that's **only tested** has been tried on examples, or on
generated meetings. [How it's checked](#how-its-checked) says where the proofs end.

### Where a vote goes

These are proved. For a question that has a poll, they hold of the meeting as it was at the opening.

- Each question is settled separately. Attendance, withdrawals and instructions are marked by
  question, and none of one question's can change what becomes of a vote on another.
- No vote is on the cards twice, and no vote that counts is left off them. Only someone in the room
  casts one.
- A member who isn't eligible has no vote and is left out of the quorum, but may carry others'
  votes.
- An eligible member who attends votes in person, whatever their form says.
- A vote moves only by forms that haven't been withdrawn, so a withdrawal stops every vote that
  would have traveled on that form. A vote stops at the first person who is in the room. Following
  the forms always ends, even if they go in a circle.
- **Chain length** counts handoffs, so 1 lets nobody pass a vote on, and 0 allows no proxies. An
  eligible member's vote counts only if it reaches the room within that length, and then only the
  limit on votes held can stop it.
- **Votes held** is the most that a card may have for others. It leaves out the holder's own vote,
  and doesn't apply to those who passed votes along. A vote is turned away only when its holder is
  full, and then goes to nobody else. Those listed for a card as over the limit are exactly those
  turned away.
- The earliest signed forms stand. That goes by each owner's own form, however the vote arrived, so
  a vote can stand when the later vote of the member who passed it on doesn't. On the same day, the
  time decides. A form with no time comes last, and then the order of entry decides.
- A vote is bound by the first instruction on its way, through every handoff, and by nothing else.
  So if its owner wrote none, it follows that of a holder who passes it on. A holder who attends is
  bound only by what others wrote.
- The count of instructions for a choice is the number of counted votes that are bound to it.
- Each unused vote is given a kind of reason, such as "Chain too long", that is true of its path.
- **Quorum** is a headcount, or a percentage, more than half, one third or two thirds of the
  eligible members. It's met exactly when enough of them are represented. Percentages and thirds
  round up, and an empty room is never a quorum.

These are only tested.

- Each explanation has the right words and names, and says when a time or the order of entry
  decided.
- A suggested change makes the vote count, and says whom it would push out.

### The roll

These are proved.

- Every member has a name, and no two differ only in case, outer spaces or how an accent was typed.
- No edit gives a member a name that looks like another's, though a file or an older save may have
  one.
- Adding a member, or a pasted list, changes nobody who is on the roll already.
- Removing a member removes the forms that name them, even withdrawn ones, and is refused unless
  that's agreed to. It changes nobody else.
- In the list for choosing a member, no two rows' words look alike.

These are only tested.

- Two names, or two choices, look alike if they differ only in case, spacing, invisible characters,
  or the way that an accent, an apostrophe or a hyphen was typed. A misspelling, or a letter from
  another alphabet, makes a different member. A meeting that opens with names that look alike gets a
  warning.
- Before it removes a member whom forms name, the page asks, and says whose they are.
- In **Find a member**, **Holder** and **Admit a latecomer**, a whole name comes before any partial
  match, even if it's typed without its accents. In a poll, a name from the opening comes before one
  of today's, though Holder knows only today's. A row that would read like another gets a note or a
  number. With nothing typed, Enter picks nobody until you've moved to a name.
- The searches over Returns and All questions pick nobody, and keep the table's order.

### Forms

These are proved.

- A form names another member, and an instruction is one of its question's choices.
- No two forms have the same number, and a new form takes the next one.
- A new form has no withdrawals, and keeps the old one's instructions unless you clear them. It
  comes after every form of an earlier day and, having no time, after those already entered for its
  own.
- A correction changes only the holder or the date, so it revives no withdrawn form. A form that's
  withdrawn and restored has the instructions that it had.
- A form becomes **withdrawn outright** just when a withdrawal leaves it withdrawn from every
  question with no poll, at once or one by one. It stays so, whatever polls open, until it's
  restored for any question with no poll, replaced or removed.
- A form is withdrawn from a new question exactly when it's withdrawn outright. No other withdrawal
  reaches one, even if its question comes to be the only one with no poll. To make that withdrawal
  outright, untick it and tick it again.

These are only tested.

- A member's first form is dated today. Giving them another holder asks whether it's a correction or
  a new form. Your answer is followed, and a new form has the day that you give and no time. For a
  new form that names the same holder, remove the old one first.
- Two members may name each other, so that whichever comes has both votes. Choose the holder in the
  member's panel, since a row can't be dragged into its own branch.
- A form that's dated after today is accepted, and ranks by that date. A warning names its member
  until the date is changed or comes, by the device's own clock and time zone.
- Moving a member to the top of the outline removes their form, and asks first if it has an
  instruction.

### Questions

These are proved.

- There's always a question. Each has a title, and two or more choices that aren't blank or
  repeated.
- No edit gives a question two choices that look alike, though a file or an older save may have
  them.
- Adding, rewording or removing a question changes no other question, nor anything marked for one.
- A new question starts with the last one's attendance. That leaves out the questions that have a
  poll, unless every question has one.
- An instruction and its question read as they did, unless the rewording is confirmed as meaning the
  same. Even then, a choice that's on a form can't be removed, or take another's wording in one
  save.
- The words for a vote with no instruction never look like one of the question's choices.

These are only tested.

- The page asks whether reworded words mean the same, and takes your word for it. The instructions
  then follow the new words.
- A vote with no instruction is marked "Free", or "No instruction" if a choice is called that.

### Polls

A poll decides a motion or an election. Its steps are entering a return, admitting a latecomer,
taking either back, declaring and reopening. These are proved.

- A poll needs a quorum at its opening, and is on one of the questions, as that's worded. Its rule
  names only that question's choices, and the motion's choice can't be the abstention.
- A poll starts with no returns, with the meeting's names and wording, and with every vote as the
  meeting counted it. No step changes its opening, quorum or rule, or anything outside that poll.
- Only its own steps change a poll, apart from canceling it, New, Open, Undo, Redo and choosing
  between two tabs' copies. So other edits affect only the questions without a poll.
- A question that has a poll can't be reworded or removed, and no attendance, withdrawal or
  instruction is marked for it, even by a tick for all questions.
- A return is taken exactly when the poll isn't declared and the return fits one of its cards. It
  gives the card's free votes to the choices, in whole numbers from 0 and no more than the card has.
  It changes no other card.
- A choice's total is the instructed votes for it on the returned cards, and the free votes entered
  for it. The other free votes on those cards are blank, and a card that isn't returned casts
  nothing. The totals and the blank, unreturned and unused votes add up to the members eligible at
  the opening.
- Deciding votes are those cast for any choice but the abstention. A motion's choice needs more than
  half, at least two thirds or at least three quarters of them. In an election, most votes wins, and
  a tie names the leaders. With no deciding votes, nothing is carried and nobody wins.
- A poll can't be declared with a card out, unless that's agreed to.
- While a poll is declared, no step changes its returns or its latecomers. **Reopen** unlocks them.
  Undo can still take back the declaration, and so can keeping the copy of a tab whose save had
  failed.

These are only tested.

- A poll opens whenever it may, with no latecomers, and under the rule that you chose. The page
  offers a motion if a choice is called For, and otherwise an election.
- Every view of a question with a poll shows the meeting as it was at the opening, with its names,
  instructions and explanations. So its outline's rows can't be moved, and it suggests no changes.
  Its cards and result sheet keep the society's name and the question's number from then. The limits
  at the side, and the name, eligibility and form in a member's panel, are always today's.
- A form can still be replaced or removed, and then loses its marks for a question that has a poll.
  That only shows if the poll is canceled.
- Declaring asks first if cards are out. **Cancel the poll** always asks. It discards the returns,
  the admissions and the result, and lets the question follow the meeting again.

### Latecomers

These are proved.

- A latecomer is admitted exactly when the poll isn't declared, they were eligible and absent at the
  opening, they aren't admitted already, and their vote isn't on a card that has been returned. It's
  the opening that decides, so someone who has since been removed or marked as not eligible still
  can be.
- A late card has one free vote, the latecomer's own, and is for that poll alone. It's returned and
  counted like any other.
- If a holder had the latecomer's vote, it leaves that holder's card, with any instruction, so no
  vote is on the cards twice. A holder who is left with no votes has no card.
- No other vote moves. Those entrusted to a latecomer stay as they were at the opening, and nobody
  who was over the limit takes the latecomer's place.
- An admission is taken back exactly when the poll isn't declared, its card is out, and so is any
  card that its vote would go back to. The vote is then as it was at the opening.
- No step adds a vote to a card that has been returned, or takes one off it. Neither an admission
  nor taking one back changes any choice's total.

These are only tested.

- The member whom you chose is the one admitted, and a refusal gives its reason. If a returned card
  is in the way, the page names it. Take back that return, make the change, and enter the card
  again.
- A late card is marked as late. It comes first under **Voting cards**, and then the holder's card
  that it changed, which names the vote that has left it. Each has **Print this card**. A mistaken
  admission is taken back under **Returns**.
- The cards, the totals, the unused votes and the count of instructions follow the admissions. The
  quorum's bar and its key don't, and a latecomer isn't ticked in the outline. The number of
  latecomers is beside the quorum, and the result sheet names them.

### Editing and undoing

These are proved.

- Renaming a member, marking their eligibility or attendance, and entering, correcting, withdrawing,
  instructing or removing their form each change just that. A member's name or eligibility, their
  form's holder or date, a question, and what's marked for it are changed only by the edits that are
  meant for them.
- A suggested change sets the one mark or limit that it names, and nothing else.
- A limit is changed only by the limits' fields, a suggested change that names it, New, Open, Undo,
  Redo or choosing between two tabs' copies. Setting one changes no other.

These are only tested.

- Changes can be undone until the page is reloaded, or another tab changes the meeting.
- Except where a rule above says that it asks, removing a form, a member or a question doesn't ask,
  even if instructions go with it. It offers Undo.
- New and Open ask before they replace your work.
- The browser asks before you leave a dialog that you've typed in, or changes that it couldn't save,
  but not a single field that you're still typing in. In Add members and the question editor, Escape
  asks before it discards what you've typed, and Cancel doesn't.
- Every name in the outline is whole, on screens from 360 px up. The rest of its row wraps, or a
  long choice is shortened. Rows stop moving in after 12 levels of nesting, or 6 on a phone.

### Saves, files and two tabs

A file or a save is checked as it's read. It's refused if it has a name, a form, a question, a poll,
a return or a latecomer that the proved rules above don't allow. The following are only tested.

- A sound file is accepted, and a saved meeting reads back the same, even one with a poll from
  before there were latecomers.
- Each poll is saved with its own copy of the roll and forms, from which its cards are counted again
  when it's read. Ten polls of 2,000 members take about half of the 5 MB that Chromium allows.
- An older save or file doesn't say which withdrawals were outright. As it's read, a form counts as
  withdrawn outright if it's withdrawn from every question with no poll, or from them all if each
  has one.
- If a save can't be read, the page offers it for download until you discard it, and asks before
  that.
- No tab saves over work that it hasn't shown, unless you agree. If a tab has changes that it
  couldn't save, and another has saved since, it says so and saves nothing until you choose which
  copy to keep. You can download the unsaved copy first. The one that you don't keep is lost, and
  Undo doesn't bring it back. With no other tab's work at stake, it saves at the next change.
- A return that you're entering isn't recorded, and the page says so, if a second tab cancels or
  declares the poll, or changes that card's votes or its return. Nobody is admitted once a second
  tab has canceled or declared the poll.
- If a second tab changes a form while you're asked whether it's new or corrected, the question is
  dropped. If it changes a question that you're editing, your draft starts over from that.

## How it's checked

The proofs cover the count and the edits that one tab makes. A proof says that an answer is right if
there is one, and not that the page never stops with an error. The claims on what may change a
member, a question, a limit or a poll also cover edits that are added later.

All that the page shows and prints is only tested, and so is what it makes of your clicks. That
includes the outline's nesting, the map, how a pasted list is nested, and the words for an outcome.

- The count is compared with a separate, plain one, on generated societies with three questions, and
  on thousands of ties between three forms. A poll's totals and outcome are compared with a plain
  poll, which puts each vote in one pile, with and without latecomers.
- The cards, the totals and the unused votes are read back from the page, and compared with the
  plain count of two crowded societies. They and the result sheet are also compared with figures
  worked by hand, among them those of the example above.
- After a click in the member's panel, a drag, a tick, a suggested change, a new form, the question
  editor or a limit's stepper, the whole saved meeting is compared with the one expected. Each
  limit's field is tested to set its own limit and no other.
- Two tabs edit and undo at random while the storage fills and is freed.

## Known limits

- **Undo goes back 200 changes,** and no further.
- **Undo doesn't say what it undid,** even if that's a declaration on another question.
- **The list for choosing a member shows 50 matches at most.** Type more of the name to find the
  rest.
- **A browser that crashes** can lose the last minute's changes.
- **A question that's left open** can act on what a second tab has put in its place. If that tab
  starts another meeting, "Remove Maud Okafor?" removes someone else, and offers Undo. If it cancels
  a poll and opens it again, Declare declares the new one.
- **The message of a failed save can be dismissed,** and then nothing shows until you leave the
  page, or another tab saves.
- **Only one unreadable save is kept on offer.** A second stays in storage, out of reach, after the
  next edit. A tab on an older build may call a newer save unreadable, and Discard there erases the
  live meeting, so reload old tabs.
- **Two tabs that save within milliseconds** can lose one change, since a browser has no lock for
  that.
- **An older save's withdrawals can be misjudged** either way, if a poll was opened or canceled, or
  a question removed, after the withdrawal. So check the next question that you add.
- **Canceling a poll doesn't warn of the marks that its question missed.** A form that was withdrawn
  from "All with no poll" meanwhile, even outright, carries its vote there again.
- **Only "Abstain" is offered as the abstention.** For "Abstention" or any other word, choose it as
  the poll opens, or its votes are deciding ones.
- **Admitting someone who has since been removed,** or marked as not eligible, gives no warning.
- **Two polls' cards can have the same question number,** if a question was removed between them.
- **A member who isn't eligible can bind a vote** that they pass on, by their instruction.
- **Near names get no warning,** such as "Tom Bell.", or "1. Tom Bell" in a pasted list. In such a
  list, one stray space enters a form, and two columns become one name. Add members doesn't say how
  many forms it entered.
- **A tick can be missed** if you go straight to it from a date that moves the rows.
- **Each vote over the limit names every form that stood,** so with hundreds of forms for one
  holder, Unused votes can print on over a hundred pages.

## For programmers

    stet test       # runs the tests, which need Chromium too
    stet prove      # proves the claims
    stet release    # writes the site to site/dist

The styles are in `site/styles/`, and the code is in `site/src/`.

- `rules/` has the meeting, the count, the explanations and the polls, with no vars or views. Its
  claims are beside the code, in `separation.stet`, and in `promises/`, which words them from a
  member's side.
- `state/` has the edits, Undo and saving. `saving.stet` says which meeting is current.
- `state.stet` has what's on show, which is the chosen question and member, and the counts.
- `views/` draws the page. Read `guards.stet` before you write a handler that goes by the meeting.
- `app.stet` puts the views together, and has the claims on which controls may make which edits.
- Tests are beside what they test. They share `driver.tests` for steps on the page, and
  `rules/helpers.tests` for meetings.

The page uses Stet's look, tree_view, data_table, zoomable, undo, uploads, icons, dialog, toasts,
tabs, menus, tooltips, shortcuts and combobox. It leaves out these parts.

- It has no sortable, since forms are ordered by their dates and not by hand.
- It has no panes, since the side columns hold fields of a fixed width, and move away on a narrow
  screen.
- The ticks in a member's panel are a form, and the result sheet's figures are a list to print.
  Neither is a data_table, since neither has anything to sort or search.
- Returns doesn't use data_table's grid, since a card's numbers are checked and recorded together,
  and not cell by cell.
