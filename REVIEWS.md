# Reviews

## 2027-01-08, of 433f636

I used the served page in Chromium. In the papers below, " / " is a line break, and " // " is a blank line.

I tried about 60 awkward papers, and read all three versions and the key of those that print. On 120 generated papers, I accepted every clue, shuffled four times and printed: each answer kept its star and its note, no clue went out of date, each key led to the same answer, and Print named the right questions. I also tried an accepted "Only B", Undo after New and after typing over accents and emoji, two tabs, a killed browser, and a phone's screen. A file with Windows line ends opens, and Latin-1 and UTF-16 are refused. With 1,000 questions, a shuffle took 2 seconds and a keystroke half a second. A 300-question key prints all of its rows. I saw no proved rule broken, and no panic.

### Bugs

Each of these spoils versions 2 and 3 of a paper that's right as typed, and the page never says that the wording is in doubt. **Shuffle options** spoils the writer's own text in the same way, as I saw for 1, 2 and 3.

**1. Letters that name things in the stem are rewritten, so the keyed answer is false.**

`1. Car A travels at 60 km/h, car B at 55 km/h and car C at 30 km/h. Which are over the 50 km/h limit? / A. None of the cars / B. Car C only / *C. A and B / D. All three cars`

- Right: "A and B" is printed as typed. The stem names both cars, and README.md says that a question isn't shuffled if it's unclear whether its letters name options. That's what happens with "Car A is at 60 km/h".
- Seen: the keyed option is "B and D" in version 2, and "A and D" in version 3. There's no car D, so neither sheet has a right answer. The button also changed it to "A and D", and said "Each star stayed with its answer."

**2. A stem or heading that names an option's letter is left behind, so the key fails a candidate who obeys it.**

`1. Mend “She and I went home.” If it is right as written, choose A. / *A. She and I / B. Her and me / C. She and me / D. Her and I`

- Right: the question keeps its order and the page says so, as it does with "choose option A". A version mustn't tell candidates to choose one letter while its key wants another.
- Seen: every version says "choose A", and the key is A, D, C. Option A is "Her and me" in version 2.
- So it is with a heading, even one that says "option". `Choose option A if the sentence is right as written. // 1. She and I went home. / *A. She and I / B. Her and me / C. She and me / D. Her and I` has the key A, B, C.
- So it is with labels in the stem. `1. Which part has an error? She (A) do not like (B) to eat (C) green apples. (D) No error / *A. do not like / B. to eat / C. green apples / D. No error` has the key A, C, B, though every stem calls the error (A).

**3. An option that picks out others by their place comes to mean different ones.**

`1. Which conduct? / A. Copper / B. Rubber / C. Graphite / *D. Both the first and the third`

- Right: the question keeps its order, as README.md says of an option that "picks out others by their place". It does with "The first and third options".
- Seen: D stays and the rest move, so version 2 is `A. Rubber / B. Graphite / C. Copper / D. Both the first and the third`, and its key says that rubber conducts. With "The first and the third" as D, that option is itself first in version 2.

**4. "All of the previous reasons" is moved above the reasons.**

`1. Why do birds migrate? / A. To find food / B. To breed / C. To escape the cold / *D. All of the previous reasons`

- Right: it stays last, as "All the preceding reasons" does, since its meaning depends on its place.
- Seen: it's A in version 2, with nothing before it, and B in version 3, where it means only "To escape the cold". The key gives it in both, and Print says nothing. Hunch also misses it as a catch-all.

### For the owner to decide

These follow the rules as they're written, but could hurt a user. I saw each of them, and Print refuses none.

1. **Should an option after a blank line be flagged?** In `1. Which is largest? / A. Mars / *B. Jupiter / C. Venus / D. Earth // E. coli doubles every 20 minutes. / How many are there after an hour? / *A. 8 / B. 4 / C. 2`, the line about E. coli is read as question 1's fifth option. Version 2 has "C. coli doubles every 20 minutes." in question 1, and question 2 has lost its facts. A heading like "C. Reading" goes the same way under two options.
2. **Should more ways of showing an answer stop the printing?** "Answers: 1 B", "Answer key: B", "Key: B" and "Solution: B" print on every version. So do "Answer: B" at the end of a stem or an option, and the star in `B. Mars  *C. Venus` under a starred A.
3. **Should a note's second line be flagged?** `Explanation: It is a gas giant, and so / Jupiter is the largest.`, after a blank line, prints "Jupiter is the largest." under that very question. The reverse happens too: a stem's line "Explanation: ice is less dense than water." is left off the sheets, though the next line asks about it.
4. **Should Print say which options it has rewritten?** In "Which vitamins are in carrots?", the answer "A and C" becomes "B and C" in version 2. You kept that rule, but only reading each version shows it. The other way about, "a + c.", "a/c", "A thru C" and "Both 1 and 3" are left as typed while their options move.
5. **Should options in two columns be flagged?** `*A. Jupiter   C. Venus / B. Mars   D. Earth` is a question with two options, and version 2 has "A. Mars   D. Earth".
6. **Should a repeated option or number be flagged?** With "Jupiter" as both A and B, one of them is marked wrong. If a second section starts again at 1, the key has two rows numbered 1, and Print says "Questions 1 and 1 have the same right letter".
7. **Are the limits in README.md still wanted?** A heading that says "The Pacific Ocean is the largest ocean." gives that answer away unmarked. So does "The marshes of these islands, where food is plentiful" beside "Iceland" and "Norway", and it keeps all three in place. A mistyped "C.Venus" after a blank line prints as a heading. "Why: Unlike B, …" keeps its old letter after a shuffle.

## 2027-01-08, second review, of b3d9116

The code is as it was for the review above, so its bugs stand, and I looked elsewhere. I used the released page in Chromium, with real key presses and clicks. " / " and " // " are as above.

I typed notes where a writer would, compared the printed sheets with the editor, made PDFs, and tried about 70 small papers, most of them for Hunch's clues. These held:
- Ctrl+Z after Accept, a fix, a shuffle and Open, with the focus off the editor, and on a Russian keyboard.
- Cancelling an Open, opening an empty file, opening from Print, Download, and a double click on Accept. With storage full, the page says that it couldn't save.
- The sample's fixes bring it to 0 in a random order, after up to four shuffles.
- The marked text is as tall as the typed text at four widths, with tabs, Arabic, emoji and long lines. HTML prints as text, and a shuffle's message isn't printed.
- A 6,000-word stem, 500 questions with the same options, and a 20,000-line file each open in about 3 seconds or less. I saw no panic.

### Bugs

**1. Typing a note on an empty line reshuffles versions 2 and 3, and changes their key.**

Open the sample and look at Print's key. Go back to Write, press Ctrl+End, and type `Explanation: 10% is 24 and 5% is 12.` on the empty last line, straight under "D. 40". Press no other key.

- Right: the same versions, key and draft number. README.md says that adding a note changes none of them, and Print says "Any edit, except to a note, shuffles them afresh". So a writer may print the papers, add her explanations, and then print the key without checking its number.
- Seen: draft 778831 becomes 046979. Version 2's key goes from `C A C B A D B D C A` to `D A B C A D B B D D`, so a candidate with every answer right would get 4 out of 10. Six of version 3's letters change too. Only the draft number shows it. Pressing Enter after the note brings the old key back, but nothing says so.
- So it is with a note typed on the blank line between two questions, and with one added at the end after a blank line. The proof isn't broken, since it counts the empty line as part of the paper.

**2. The candidates' copy loses spaces and blank lines that the answer depends on.**

```
Use this program.
for i in range(3):
    print(i)
    print("done")

1. How many lines does it print?
A. 3
B. 4
*C. 6
```

- Right: the program keeps its indents, as it does in the editor and on the moderator's copy. README.md says that wording "prints as typed", and speaks of headings as the place for a passage that questions share.
- Seen: all three versions have every line at the left edge. With its last line not indented, the program prints just the same, though the answer is then 4. Nothing is flagged, and the moderator's copy looks right.
- Options lose their spaces too. Here A and B both print as "x y", on the moderator's copy as well, and the key fails one of them:

  ```
  1. What does print("x", " ", "y") show?
  A. x y
  *B. x   y
  C. xy
  ```
- A stem loses its blank lines. `1. How many stanzas has this poem? / Roses are red, / violets are blue. // Sugar is sweet, / and so are you. / A. One / *B. Two / C. Four` prints one stanza of four lines, and the key says "Two".

**3. An option's letters are only partly updated if its reason begins with A.**

`1. Which conduct? / A. Rubber / B. Copper / C. Graphite / *D. Both B and C, because A insulates`

- Right: all three letters follow their options, or else the question keeps its order and the page says so. SPEC.md says that a shuffle updates such options.
- Seen: version 2 is `A. Graphite / B. Rubber / C. Copper / D. Both C and A, because A insulates`. The keyed answer now says that graphite both conducts and insulates. The page doesn't say that the wording is in doubt.

**4. An answer that the next question states word for word isn't marked.**

`1. How many legs has a spider? / A. 6 / *B. 8 / C. 10 // 2. A spider has 8 legs. How many legs have three spiders? / A. 18 / *B. 24 / C. 30`

- Right: B is "stated elsewhere", as it is when the numbers are spelled out. SPEC.md names this clue, and README.md's limit is paraphrases, which this isn't.
- Seen: both questions have "no clue", so the paper looks clean.
- So it is with `What is 15% of 240?` (24, **36**, 40) before "Given that 15% of 240 is 36, …", and with `What is the symbol for gold?` (Ag, **Au**, Gd) before "The symbol for gold is Au." With "chemical symbol" in both stems, that one is marked.
- A longer answer is missed too. `Which war ended in 1945?` (World War I, **World War II**, The Boer War) has no clue before "World War II ended in 1945." With 1 and 2 for I and II, it's marked.

### For the owner to decide

1. **Should every page of a version say which it is?** Thirty questions print on five pages, and only the first has the version and the draft number. The rest have neither, nor a page number, so pages from two versions could be stapled together unnoticed and marked by the wrong key.
2. **Should a question keep its order when another one names its letters?** With `2. Why did you rule out C in question 1?`, question 1 is still shuffled, and in version 3 its C was the right answer. If question 2 says "question 1's option B", it's question 2 that keeps its order, and question 1 that moves.
3. **Should an edit that prints nothing change the versions?** One space at the end of the paper gives a new key. Print does warn of any edit, but if the first key wasn't printed, she has to find that space to get it back.
4. **Should more ways of numbering be read?** "Q.21", "(3)" and "Question 1" on a line of its own each get a second number, as in "1. Q.21 Largest?", and the key uses the added one.
5. **Should numbered instructions and dialogues be printable?** `Instructions / 1. Answer all questions. / 2. Use a pencil.` stops the printing, with "Question 1: Give it two options or more", though the real question 1 is sound. A stem with the lines "A: How are you?" and "B: \_\_\_\_" gets "Option 3 should be lettered C", which would make the speakers into options.
6. **Should Hunch catch these too?** "A frog is an" loses its grammar clue if "(1 mark)", "?" or ". . ." follows it, so the score falls with nothing mended. "A + C" and "A, B, C" aren't catch-alls, though "A & C" is. "Runs" doesn't echo "runner", nor "cuts" "cutter".
7. **Should a note that's nearly one be flagged?** After a blank line, "Explanation - Jupiter is largest" and "(Private: Jupiter)" print for the candidates. So does a note on an option's own line, as in `C. Venus Why: too small`.
