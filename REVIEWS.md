# Reviews

## 2027-01-09, a second review, of 74ce20f

Three small bugs, each seen in Chromium on the site that `stet release` builds. No mail, score or ending was wrong. The code hasn't changed since the review below, so its two bugs still stand, and they matter more than these.

### Bugs

1. **The inbox's search misses what its rows say under "Handled by".**
   - Input: play the first year with the starting rules. On the nineteenth, search the inbox for `decline`, and then for `approve`.
   - Right answer: `decline` finds the six rows stamped "Rule 3 · Decline", and `approve` includes the eight stamped "Approve". The words are on the rows, and `rule 3` and `circle` do find rows by the same stamps.
   - What it did: `decline` gave "No results", as if nothing had been declined. `approve` gave five rows, and none of them was approved. `stall`, `forward` and `out of office` find nothing either.

2. **A rule that you've picked up turns into another if a second tab reorders the rules.**
   - Input: at the desk, with the starting rules, click the handle of rule 1, "From Odile", to pick it up. In a second tab, edit rule 5, "From Gus", and save it in place 1. Go back to the first tab, and press Down twice and then Space.
   - Right answer: Odile's rule moves, or the move is refused with a notice, as it is in the rule editor. README.md says that a choice is passed on with the rule that the page was showing.
   - What it did: the lifted row became Gus's rule, which was saved in place 3, with Odile's in place 1. There was no notice, and a screen reader is told "Dropped From Odile, 3 of 5".

3. **On a small phone, a message's time breaks between its digits.**
   - Input: play the first year with the starting rules, 360 pixels wide. On the nineteenth, open "Quick favor".
   - Right answer: its times read "10:20" and "10:37".
   - What it did: it showed "10:2" with "0" on the next line, and "10:3" with "7". Of that week's 82 messages, this hits 21 at a width of 320, six at 360, one at 375 and none at 390. At 320 it happens on the beach too.

### For the owner to decide

- **Should a circle on a follow-up undo what has already happened?** Make rule 4 approve, and have rule 1 forward anyone's "golden" or "extinguisher" to Wen. On Thursday Rex writes "They signed!", and the thread ends with "The Ministry admires our paperwork, and buys staples", at −1. Any answer to that message keeps the order, for at least +2. Likewise Wen's fire is never put out, but the office has no fire, and next July "The server is not on fire."
- **Should a screen reader get the rest of a thread's row?** On the beach, a row's name is just "Read “Wire”", and its description is at most "Downloaded". Its writers, count, rules and state are in neither, and those are what you choose the day's thread by.
- **Should you keep your place by keyboard on the nineteenth too?** Open Odile's letter, press Previous and then Escape. Nothing has the focus, though closing the letter directly puts it on the verdict. README.md speaks only of the desk and the beach.

### What was tried

This review looked at what the last one didn't list, and found nothing else.

- The nineteenth, in 100 drawn weeks, half of them second years, which reached all twelve endings. The inbox's count, the pile, the headlines, the running totals, Kit's count and the ending were compared with the threads' own mail. The chart had a dot for each report, in order and in bounds.
- The inbox's filters and sorts, Previous and Next, "Copy my week", and the office's playback, with Skip and Replay.
- Every drag of one rule to another place, by mouse and by touch, and a move by keyboard and a canceled one.
- The rule editor by touch and with an input method, and removing or reopening a word while another is half typed.
- Each screen at five sizes, down to 320 by 220, with the longest name, words and reply. A reply of 60 letters with no space makes the beach's editor scroll sideways. The editor was also seen in high contrast.
- Double clicks and taps where the second lands on "Use today's signal". A quick one doesn't spend it.
- Blocked storage, which is announced, the browser's Back button after another tab has played on, and starting over while another tab sleeps.
- Two years of stalling or forwarding everything, on a processor slowed six times. The nineteenth loads in under two seconds.
- Both years' plots were read for text that contradicts an earlier outcome.

## 2027-01-09, of c73c397

Two bugs, both in the rule editor's field "And mentions any of". Each was seen in Chromium, on a first visit with the starting rules.

### Bugs

1. **A comma and then Enter adds "urgent", which you never typed.**
   - Input: edit rule 1, and choose Anyone. In the words, type `invoice,` and press Enter. Save the rule.
   - Right answer: the rule mentions only "invoice". README.md says that a comma ends a phrase and that Enter keeps the word that you typed, and the field says "Press Enter after each."
   - What it did: it saved "From anyone, mentioning “invoice” or “urgent”". On Monday, rule 1 then approves the fraudster's "Quick favor", which rule 3 should decline. A space after the comma does the same, and so does the editor on the beach. The extra word is shown, but nothing points it out.

2. **A phrase in single quotes misses the mail that has it.**
   - Input: edit rule 1, and choose Anyone. Type `'gift cards'` or `‘gift cards’`, press Enter, save, and leave for the beach.
   - Right answer: rule 1 handles "Quick favor", as it does with `"gift cards"`. README.md says that quotes around a phrase don't matter, and doesn't limit that to double ones.
   - What it did: it kept the quotes as part of the phrase, and rule 3 handled the message.

### For the owner to decide

- **Should a download's newer mail be free?** Read "Your chair" on Monday. On Tuesday its row says "Downloaded" and the hint says that downloads are free, but its three newer messages cost the day's signal. This is README.md's open question.
- **Should curly quotes keep a comma?** The field says to put a phrase "in quotes if it has a comma", and many phones type curly ones. `“9,000 bulbs”` becomes "9" or "000 bulbs", so the rule takes any mail with a 9 in it. README.md says that only straight quotes work, but the page doesn't.
- **Should Next July ask first?** One click, on the verdict's biggest button, closes the first year's inbox and story for good, read or not.
- **Should the editor's line count a word that's typed but not entered?** Edit rule 5 and type `bulk` without Enter. The line says that it would get 2, but Save keeps the word, and the rule gets 1.
- **Should the words' limit of 30 characters be stated?** It also cuts a pasted list, so `tell no one, be honest, gift cards` ends in "gift c".
- **Should two chasers be told apart?** Download "Thinking outside the clip" on Wednesday and "Nine million clips" on Thursday. On Friday, rule 4's line names “You said “Let me…” twice.
- **Is a missing warning acceptable?** Give rule 5 "urgent" and "invoice". Rules 2 and 3 take all of its mail, and nothing says that it never runs. README.md says that this can happen.

### What was tried

All of this was on the served page, in Chromium, and found nothing else.

- Sixty drawn pairs of years, with rules that changed in the evenings and odd names and replies. Their 9,326 messages were read off the page and compared with a separate model of the first matching rule, who may write, circles' reports, the score, goodwill and being overruled.
- Four weeks of drawn reads, rereads, moves, undos and reloads from two tabs, in both years, against a model of the downloads and the day's allowances.
- About thirty ways of typing a rule's words, double clicks at four window sizes, a held Enter key, and dark mode.
- Saves that were cut short or edited, and storage that filled up in the middle of a week.
