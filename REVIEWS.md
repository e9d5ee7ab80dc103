# Reviews

## 2027-01-09, of c73c397

Two bugs, both in the rule editor's field "And mentions any of". Each was seen in Chromium, on a first visit with the starting rules.

### Bugs

1. **A comma and then Enter adds "urgent", which you never typed.**
   - Input: edit rule 1, and choose Anyone. In the words, type `invoice,` and press Enter. Save the rule.
   - Right answer: the rule mentions only "invoice". README.md says that a comma ends a phrase and that Enter keeps the word that you typed, and the field says "Press Enter after each."
   - What it did: it saved "From anyone, mentioning “invoice” or “urgent”". On Monday, rule 1 then approves the fraudster's "Quick favor", which rule 3 should decline. A space after the comma does the same, and so does the editor on the beach. The extra word is shown, but nothing points it out.

2. **A phrase in single quotes misses the mail that has it.**
   - Input: edit rule 1, and choose Anyone. Type `'gift cards'` or `‘gift cards’`, press Enter, save, and leave for the beach.
   - Right answer: rule 1 handles "Quick favor", as it does with `"gift cards"`. README.md says that quotes around a phrase don't matter, and doesn't limit that to double ones.
   - What it did: it kept the quotes as part of the phrase, and rule 3 handled the message.

### For the owner to decide

- **Should a download's newer mail be free?** Read "Your chair" on Monday. On Tuesday its row says "Downloaded" and the hint says that downloads are free, but its three newer messages cost the day's signal. This is README.md's open question.
- **Should curly quotes keep a comma?** The field says to put a phrase "in quotes if it has a comma", and many phones type curly ones. `“9,000 bulbs”` becomes "9" or "000 bulbs", so the rule takes any mail with a 9 in it. README.md says that only straight quotes work, but the page doesn't.
- **Should Next July ask first?** One click, on the verdict's biggest button, closes the first year's inbox and story for good, read or not.
- **Should the editor's line count a word that's typed but not entered?** Edit rule 5 and type `bulk` without Enter. The line says that it would get 2, but Save keeps the word, and the rule gets 1.
- **Should the words' limit of 30 characters be stated?** It also cuts a pasted list, so `tell no one, be honest, gift cards` ends in "gift c".
- **Should two chasers be told apart?** Download "Thinking outside the clip" on Wednesday and "Nine million clips" on Thursday. On Friday, rule 4's line names “You said “Let me…” twice.
- **Is a missing warning acceptable?** Give rule 5 "urgent" and "invoice". Rules 2 and 3 take all of its mail, and nothing says that it never runs. README.md says that this can happen.

### What was tried

All of this was on the served page, in Chromium, and found nothing else.

- Sixty drawn pairs of years, with rules that changed in the evenings and odd names and replies. Their 9,326 messages were read off the page and compared with a separate model of the first matching rule, who may write, circles' reports, the score, goodwill and being overruled.
- Four weeks of drawn reads, rereads, moves, undos and reloads from two tabs, in both years, against a model of the downloads and the day's allowances.
- About thirty ways of typing a rule's words, double clicks at four window sizes, a held Enter key, and dark mode.
- Saves that were cut short or edited, and storage that filled up in the middle of a week.
