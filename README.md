# Following the Proxy Votes

A page for scrutineers. Enter who has entrusted a vote to whom, and it follows every vote to the
person who casts it, separately for each ballot question. It checks the quorum, makes the voting
cards and explains every vote left unused. It has no server, and keeps one meeting in the browser.

It's written in Stet, whose pages are experimental. It has only been tried in Chromium.

    stet run --watch    # serves it at http://127.0.0.1:8080
    stet test           # runs the tests, which need Node 22.15 or later and Chromium
    stet prove          # proves the claims
    stet release        # writes the site to site/dist

## Using it

It opens on a made-up allotment society. **New** starts a blank meeting.

1. Write the questions, and set the chain length, the limit on votes held and the quorum.
2. **Add members** by typing or pasting a list. An indented name is nested under its holder. You can
   also drag a row onto a holder, or move it with Alt, Shift and an arrow.
3. Tick who is in the room. Click a name to mark instructions, withdrawals and the date of signing,
   and to see that vote's journey. For an unused vote, it offers changes that would make it count.
4. Look at the **Map**, print the **Voting cards** and the **Unused votes**, or compare
   **All questions**.

Changes can be undone until the page is reloaded, or another tab changes the meeting. **Download**
and **Open** keep a meeting in a file.

## The rules

These are proved for every meeting and question. See `promises.stet` and the claims beside the code
in `site/src/rules/`.

- No vote is on the cards twice, and no vote that counts is left off them. Only eligible members'
  votes count, and only someone in the room casts one.
- An eligible member who attends votes in person, whatever their form says.
- A vote moves only by forms that haven't been withdrawn, and stops at the first person who is in the
  room. An eligible member's vote counts only if it gets there within the chain length, and then
  only the holding limit can stop it. Following the forms always ends, even if they go in a circle.
- A member's written instruction stays with their vote through every handoff.
- Nobody holds more than the limit, and a vote is turned away only when its holder is full. No form
  is turned away in favor of one that was signed on a later day.
- Each unused vote is given a kind of reason, such as "Chain too long", that is true of its path.
- The quorum is met exactly when enough eligible members are represented.
- A form always names another member, and an instruction is always one of its question's choices. A
  file or a save is checked for both when it's read.

The rest is only tested: all that the page shows and prints, including the names listed as over the
limit and the totals for each choice; the wording of the explanations; the order of forms signed on
the same day; the suggested changes; the map; pasted lists; and saving and undoing. It's also only
tested that a click or an edit records what you meant. The count is compared with a separate, plain
one on generated societies too.

## Where the brief was silent

Check these against your own society's rules.

- **Chain length** counts handoffs, so 1 lets nobody pass a vote on, and 0 allows no proxies.
- **Votes held** leaves out the holder's own. It applies to the person in the room, and not to those
  who passed votes along. A vote that's turned away goes to nobody else.
- **Earliest signed** goes by each owner's own form, however the vote arrived. So a vote can stand
  when the later vote of the member who passed it on doesn't. On the same day, the time decides. A
  form with no time comes last, and then the order of entry decides. The page says when that happened.
- **The first instruction that a vote meets binds it.** If its owner wrote none, it follows the
  instruction of a holder who passes it on. A holder who attends is bound only by what others wrote.
- **A withdrawal** stops every vote that would have traveled on that form. Attendance, withdrawals and
  instructions are each marked by question. A new question starts with the last one's attendance.
- **A member who isn't eligible** has no vote and is left out of the quorum, but may carry others'.
- **Two members may name each other,** so that whichever comes has both votes. Choose the holder in
  the member's panel, since a row can't be dragged into its own branch.
- **A percentage quorum** rounds up, and an empty room is never a quorum.
- **A new form is dated today.** Changing its holder is a correction, which keeps its date and its
  instructions. Removing a member removes the forms that name them.

## The code

`site/src/rules/` has the meeting, the count and the explanations, with no vars or views.
`site/src/state.stet` saves the meeting and keeps its history, `site/src/views/` draws it, and
`site/styles/` styles it.

It uses Stet's look, tree_view, data_table, zoomable, undo, uploads, icons, dialog, toasts, tabs,
menus, tooltips, shortcuts and combobox. It leaves these:

- sortable, since forms are ordered by their dates and not by hand.
- panes, since the side columns hold fields of a fixed width, and move away on a narrow screen.
- data_table, for the ticks in a member's panel alone. Those are a form, with nothing to sort or search.
