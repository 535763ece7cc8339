# Reviews

## 2027-01-09, of 98b11ba

I drove the built page in Chromium, with real clicks and keys. A separate count agreed with its cards
and quorum on 73 random meetings, and with its totals and outcome on 48 polls, through 576 random
returns, admissions and takings back, and a reload. I also tried double clicks, Undo inside dialogs,
two tabs, full storage, a killed browser, cut and altered files, opening a file twice, odd pasted
lists, half-typed fields, a phone, and printing to PDF, in dark mode and with a card of 61 votes.
Pasting 2,000 names takes 2 s, and 5,000 take 11 s. I found no fault in the count itself.

### Bugs, worst first

**1. A tab whose save failed later erases another tab's saved work, even a declared result.**

- Input: a meeting shaped like the one in `large.tests` (2,000 members), but with 24 questions.
  1. In tab A, open the polls in order until it says "Your changes couldn't be saved on this device".
     That was the 23rd. Dismiss the message.
  2. Open tab B. On question 1, enter the first three cards as All For, and declare. It's Carried,
     with 7 For and 5 Against, and is still so after reloading B.
  3. In tab A, cancel the poll that didn't fit.
- Right: question 1 stays declared, or the page asks before it overwrites B's work. The ticket says
  "A declared result doesn't change until I reopen it", and README.md that canceling discards only
  that poll's returns.
- Seen: A never shows B's work. After step 3, question 1 reads "Poll open · 500 cards out", in B too
  and after a reload. Neither tab says that anything was lost, and B's Undo is disabled.
- The sample does the same if other keys fill the storage. Enter a return in A, which can't be saved,
  and raise Votes held to 4 in B, which is. Free the space and enter another return in A, and it's 3.

**2. Typing a latecomer's full name admits someone else, if they've been renamed since the opening.**

- Input: in the sample, add Joann Lee and then Ann Lee, set the quorum to 10%, and open question 1's
  poll. Rename Ann Lee to Anne Lee. Under Admit a latecomer, type "Ann Lee" and press Enter.
- Right: Ann Lee is admitted. That's her whole name on this poll's roll, and the list is meant to put
  a whole name first, so that Enter picks it.
- Seen: "Joann Lee has a late card."
- The same list has two identical rows for Yusuf Demir, if he's removed and added again after the
  opening. Enter picks the one that's refused, as not on the roll, though README.md lets him in.

**3. Once one late card has been printed, the next latecomer's isn't shown, and Print repeats the first.**

- Input: open question 1's poll in the sample, and admit Walter Finch. Under Voting cards, press Print
  this card. Admit Yusuf Demir, and press Print this card.
- Right: Yusuf's card is there to print. README.md says "Their card is first under Voting cards, with
  Print this card".
- Seen: the page says "Yusuf Demir has a late card", but shows only Walter's, and prints a second copy
  of it. Yusuf's is hidden until you press Show all the cards.

### For the owner to decide

Each of these could hurt, and I saw each happen. They start from the sample, with question 1's poll
open.

1. **Should taking back an admission add a vote to a card that's already in?** Admit Tom Bell and
   Walter Finch. Enter Maud, Sofia, Rosa and Walter as All Against, and Dev, Jonah and Alice as All
   For. It's 6 to 6. Take back Tom's admission, and it's 7 to 6 and Carried, on a vote that Maud was
   told not to cast. The only warning is a toast, and declaring asks nothing.
2. **Is it acceptable that a crash loses a declared result?** I entered six returns, declared, and
   killed the browser 10 s later. It came back with the poll open and no returns, and said nothing.
3. **Should canceling a poll warn of marks that the question missed?** Withdraw Tom Bell's form from
   "All with no poll", and cancel the poll: Maud casts his vote on question 1. Or remove Clara Voss's
   form and give her Dev Raman again. Her panel still shows For on question 1, but once the poll is
   canceled her vote is free.
4. **Should a withdrawal from one question spread to a new one?** Remove question 3, and add another.
   Hugh Lind withdrew from question 2 alone, but his vote is unused on the new question too.
5. **Should the page warn before it admits someone who has since been removed, or marked as not
   eligible?** It gives them a card, and doesn't mention it.
6. **Should it warn of near names?** "Tom Bell." and "Tom Bell" with a Cyrillic o are new members, each
   with a vote. So are "* Tom Bell" and "1. Tom Bell" in a pasted list, which keep their bullets.
7. **Should Remove form and Remove question ask first?** Both discard written instructions at one
   click, and offer Undo, which doesn't outlast a reload. Moving a member to the top does ask.
8. **Should Undo say what it undid?** Declare question 1, go to question 2 and press Ctrl+Z. Question
   1's poll is open again, and only its line in the list of questions shows it.
9. **Should a failed save stay in sight?** Once its message is dismissed, later returns that can't be
   saved show nothing, until the browser asks on leaving.
10. **Should Declare be dropped if a second tab replaces the poll, as a return is?** While "Declare with
    6 cards still out?" is showing, cancel the poll in another tab and open it again at three quarters.
    Declare then declares that poll, under a rule that this tab never chose.

## 2027-01-09, second review, of da50920

The code is as it was for the review above, whose bugs I didn't try again. I drove the built page in
Chromium and looked elsewhere, and found nothing wrong in the count or in a poll's totals. These held:

- 9,000 random clicks, entries and moves in two tabs, with no error, no unreadable save, and no
  declared poll changed but by the controls that may change it.
- Saves from five earlier builds, and an edit in a tab on each of them, which left the newer save alone.
- A chair with 1,500 forms, under limits of 3, 500 and 9,999. No step took over 2 s. A card of 101
  votes printed over four pages.
- Double clicks and taps on sorted returns, their second page, slipped clicks and swipes in the
  outline, a frozen tab, storage that's turned off, and the day of a new form in five time zones.
- Files with repeated entries, fractions or far dates, names with markup or control characters, and
  limits such as 2.5 and 1,000.

### Bugs, worst first

**1. "Remove Maud Okafor?" can remove someone else, if a second tab has started another meeting.**

- Input: in tab A, select Maud Okafor in the sample and press Remove member. Leave its question open.
  In tab B, start a blank meeting, and add Ann Ash, with Bob Ash and Cy Ash nested under her. In tab A,
  which still asks "Remove Maud Okafor?", press Remove.
- Right: nobody is removed. Maud isn't in this meeting, and nobody agreed to lose Cy Ash or that form.
- Seen: Cy Ash is gone from both tabs, with the form. Tab A says "Cy Ash was removed" and offers Undo,
  and tab B says nothing.

**2. On a phone, a choice of three words hides members' names in the outline.**

- Input: at a width of 360 px, reword For in the sample's question 1 to "Approve the accounts", and
  say that it means the same.
- Right: each row shows whose it is, since that's where you tick who is in the room.
- Seen: Tom Bell, Clara Voss and Otto Marsh have a tick box and the choice, but no name. Their names
  get 2, 2 and 0 px. At 390 px they get 32, 32 and 16.

**3. A second save that can't be read stops being offered, though it was never discarded.**

- Input: set `meeting` in local storage to `{"title":"First`, as if it were cut short. Reload, and raise
  Votes held. Leave the warning, and do the same again with `{"title":"Second`. Press Download it.
- Right: the second can still be downloaded. README.md says "If a save can't be read, the page offers
  it for download until you discard it".
- Seen: the same warning now gives the first save. Once that's discarded there's no warning, even after
  a reload. The second is still in storage, as `meeting.unread.2`, where the page never offers it.

### For the owner to decide

I saw each of these happen. They start from the sample, unless they say otherwise.

1. **Should "Abstention" be offered as the abstention?** Only "Abstain" is. Reword it, and open the
   poll as offered: 6 For, 5 Against and 2 Abstention is Not carried. The dialog and the sheet do say
   "No choice is an abstention".
2. **Should a tab on an older build offer to discard a newer save?** Leave a tab open on 177b9ae, and in
   a current one admit a latecomer and enter their card. The old tab says that a saved meeting can't be
   read, and Discard it, once confirmed, erases the live meeting from both. Today's build has that button too.
3. **Should a vote stand on a form that was turned away?** Set Votes held to 2, and date Tom Bell's
   form December 20. Maud's card lists Tom as over the limit, yet has Ines Duarte's vote "via Tom Bell",
   ahead of Priya Nair, who named Maud six days before he did. README.md chooses this.
4. **Should someone who isn't eligible be able to bind a vote?** Mark Clara Voss as not eligible. Otto
   Marsh wrote nothing, but his vote "must be cast as “For”, as Clara Voss wrote".
5. **Should Enter in an empty Holder field enter a form?** Select Walter Finch, click the field, which
   reads "Nobody", and press Enter. He now has a form naming Maud Okafor, who is first in the list.
   Unlike a drag, it gives no message.
6. **Should Add members say how many forms it entered?** Paste Ann Ash, Bob Ash and Cy Ash as in the
   room, with one stray space before Bob. He's absent, Ann has his vote, and it says "Added 3 members".
   Two columns from a spreadsheet become one name, such as "Ann Ash Maud Okafor".
7. **Should two polls share a number?** Open question 2's poll, and remove question 1. Tick Dev Raman
   for the hens, and open that poll. The cards for both read "Question 2".
8. **Should a tick be lost when a date moves the rows?** Type December 1 as Priya Nair's day, and go
   straight to Hugh Lind's tick box. The date is saved and the rows move, but he isn't ticked.
9. **Should each vote over the limit name every form that stood?** With 400 forms for one chair and a
   limit of 100, the report on unused votes prints on 150 pages.
