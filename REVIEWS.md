# Reviews

## 2027-01-09, of 98b11ba

I drove the built page in Chromium, with real clicks and keys. A separate count agreed with its cards
and quorum on 73 random meetings, and with its totals and outcome on 48 polls, through 576 random
returns, admissions and takings back, and a reload. I also tried double clicks, Undo inside dialogs,
two tabs, full storage, a killed browser, cut and altered files, opening a file twice, odd pasted
lists, half-typed fields, a phone, and printing to PDF, in dark mode and with a card of 61 votes.
Pasting 2,000 names takes 2 s, and 5,000 take 11 s. I found no fault in the count itself.

### Bugs, worst first

**1. A tab whose save failed later erases another tab's saved work, even a declared result.**

- Input: a meeting shaped like the one in `large.tests` (2,000 members), but with 24 questions.
  1. In tab A, open the polls in order until it says "Your changes couldn't be saved on this device".
     That was the 23rd. Dismiss the message.
  2. Open tab B. On question 1, enter the first three cards as All For, and declare. It's Carried,
     with 7 For and 5 Against, and is still so after reloading B.
  3. In tab A, cancel the poll that didn't fit.
- Right: question 1 stays declared, or the page asks before it overwrites B's work. The ticket says
  "A declared result doesn't change until I reopen it", and README.md that canceling discards only
  that poll's returns.
- Seen: A never shows B's work. After step 3, question 1 reads "Poll open · 500 cards out", in B too
  and after a reload. Neither tab says that anything was lost, and B's Undo is disabled.
- The sample does the same if other keys fill the storage. Enter a return in A, which can't be saved,
  and raise Votes held to 4 in B, which is. Free the space and enter another return in A, and it's 3.

**2. Typing a latecomer's full name admits someone else, if they've been renamed since the opening.**

- Input: in the sample, add Joann Lee and then Ann Lee, set the quorum to 10%, and open question 1's
  poll. Rename Ann Lee to Anne Lee. Under Admit a latecomer, type "Ann Lee" and press Enter.
- Right: Ann Lee is admitted. That's her whole name on this poll's roll, and the list is meant to put
  a whole name first, so that Enter picks it.
- Seen: "Joann Lee has a late card."
- The same list has two identical rows for Yusuf Demir, if he's removed and added again after the
  opening. Enter picks the one that's refused, as not on the roll, though README.md lets him in.

**3. Once one late card has been printed, the next latecomer's isn't shown, and Print repeats the first.**

- Input: open question 1's poll in the sample, and admit Walter Finch. Under Voting cards, press Print
  this card. Admit Yusuf Demir, and press Print this card.
- Right: Yusuf's card is there to print. README.md says "Their card is first under Voting cards, with
  Print this card".
- Seen: the page says "Yusuf Demir has a late card", but shows only Walter's, and prints a second copy
  of it. Yusuf's is hidden until you press Show all the cards.

### For the owner to decide

Each of these could hurt, and I saw each happen. They start from the sample, with question 1's poll
open.

1. **Should taking back an admission add a vote to a card that's already in?** Admit Tom Bell and
   Walter Finch. Enter Maud, Sofia, Rosa and Walter as All Against, and Dev, Jonah and Alice as All
   For. It's 6 to 6. Take back Tom's admission, and it's 7 to 6 and Carried, on a vote that Maud was
   told not to cast. The only warning is a toast, and declaring asks nothing.
2. **Is it acceptable that a crash loses a declared result?** I entered six returns, declared, and
   killed the browser 10 s later. It came back with the poll open and no returns, and said nothing.
3. **Should canceling a poll warn of marks that the question missed?** Withdraw Tom Bell's form from
   "All with no poll", and cancel the poll: Maud casts his vote on question 1. Or remove Clara Voss's
   form and give her Dev Raman again. Her panel still shows For on question 1, but once the poll is
   canceled her vote is free.
4. **Should a withdrawal from one question spread to a new one?** Remove question 3, and add another.
   Hugh Lind withdrew from question 2 alone, but his vote is unused on the new question too.
5. **Should the page warn before it admits someone who has since been removed, or marked as not
   eligible?** It gives them a card, and doesn't mention it.
6. **Should it warn of near names?** "Tom Bell." and "Tom Bell" with a Cyrillic o are new members, each
   with a vote. So are "* Tom Bell" and "1. Tom Bell" in a pasted list, which keep their bullets.
7. **Should Remove form and Remove question ask first?** Both discard written instructions at one
   click, and offer Undo, which doesn't outlast a reload. Moving a member to the top does ask.
8. **Should Undo say what it undid?** Declare question 1, go to question 2 and press Ctrl+Z. Question
   1's poll is open again, and only its line in the list of questions shows it.
9. **Should a failed save stay in sight?** Once its message is dismissed, later returns that can't be
   saved show nothing, until the browser asks on leaving.
10. **Should Declare be dropped if a second tab replaces the poll, as a return is?** While "Declare with
    6 cards still out?" is showing, cancel the poll in another tab and open it again at three quarters.
    Declare then declares that poll, under a rule that this tab never chose.
