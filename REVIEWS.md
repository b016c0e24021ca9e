# Reviews

## 2027-01-08, of 433f636

I used the served page in Chromium. In the papers below, " / " is a line break, and " // " is a blank line.

I tried about 60 awkward papers, and read all three versions and the key of those that print. On 120 generated papers, I accepted every clue, shuffled four times and printed: each answer kept its star and its note, no clue went out of date, each key led to the same answer, and Print named the right questions. I also tried an accepted "Only B", Undo after New and after typing over accents and emoji, two tabs, a killed browser, and a phone's screen. A file with Windows line ends opens, and Latin-1 and UTF-16 are refused. With 1,000 questions, a shuffle took 2 seconds and a keystroke half a second. A 300-question key prints all of its rows. I saw no proved rule broken, and no panic.

### Bugs

Each of these spoils versions 2 and 3 of a paper that's right as typed, and the page never says that the wording is in doubt. **Shuffle options** spoils the writer's own text in the same way, as I saw for 1, 2 and 3.

**1. Letters that name things in the stem are rewritten, so the keyed answer is false.**

`1. Car A travels at 60 km/h, car B at 55 km/h and car C at 30 km/h. Which are over the 50 km/h limit? / A. None of the cars / B. Car C only / *C. A and B / D. All three cars`

- Right: "A and B" is printed as typed. The stem names both cars, and README.md says that a question isn't shuffled if it's unclear whether its letters name options. That's what happens with "Car A is at 60 km/h".
- Seen: the keyed option is "B and D" in version 2, and "A and D" in version 3. There's no car D, so neither sheet has a right answer. The button also changed it to "A and D", and said "Each star stayed with its answer."

**2. A stem or heading that names an option's letter is left behind, so the key fails a candidate who obeys it.**

`1. Mend “She and I went home.” If it is right as written, choose A. / *A. She and I / B. Her and me / C. She and me / D. Her and I`

- Right: the question keeps its order and the page says so, as it does with "choose option A". A version mustn't tell candidates to choose one letter while its key wants another.
- Seen: every version says "choose A", and the key is A, D, C. Option A is "Her and me" in version 2.
- So it is with a heading, even one that says "option". `Choose option A if the sentence is right as written. // 1. She and I went home. / *A. She and I / B. Her and me / C. She and me / D. Her and I` has the key A, B, C.
- So it is with labels in the stem. `1. Which part has an error? She (A) do not like (B) to eat (C) green apples. (D) No error / *A. do not like / B. to eat / C. green apples / D. No error` has the key A, C, B, though every stem calls the error (A).

**3. An option that picks out others by their place comes to mean different ones.**

`1. Which conduct? / A. Copper / B. Rubber / C. Graphite / *D. Both the first and the third`

- Right: the question keeps its order, as README.md says of an option that "picks out others by their place". It does with "The first and third options".
- Seen: D stays and the rest move, so version 2 is `A. Rubber / B. Graphite / C. Copper / D. Both the first and the third`, and its key says that rubber conducts. With "The first and the third" as D, that option is itself first in version 2.

**4. "All of the previous reasons" is moved above the reasons.**

`1. Why do birds migrate? / A. To find food / B. To breed / C. To escape the cold / *D. All of the previous reasons`

- Right: it stays last, as "All the preceding reasons" does, since its meaning depends on its place.
- Seen: it's A in version 2, with nothing before it, and B in version 3, where it means only "To escape the cold". The key gives it in both, and Print says nothing. Hunch also misses it as a catch-all.

### For the owner to decide

These follow the rules as they're written, but could hurt a user. I saw each of them, and Print refuses none.

1. **Should an option after a blank line be flagged?** In `1. Which is largest? / A. Mars / *B. Jupiter / C. Venus / D. Earth // E. coli doubles every 20 minutes. / How many are there after an hour? / *A. 8 / B. 4 / C. 2`, the line about E. coli is read as question 1's fifth option. Version 2 has "C. coli doubles every 20 minutes." in question 1, and question 2 has lost its facts. A heading like "C. Reading" goes the same way under two options.
2. **Should more ways of showing an answer stop the printing?** "Answers: 1 B", "Answer key: B", "Key: B" and "Solution: B" print on every version. So do "Answer: B" at the end of a stem or an option, and the star in `B. Mars  *C. Venus` under a starred A.
3. **Should a note's second line be flagged?** `Explanation: It is a gas giant, and so / Jupiter is the largest.`, after a blank line, prints "Jupiter is the largest." under that very question. The reverse happens too: a stem's line "Explanation: ice is less dense than water." is left off the sheets, though the next line asks about it.
4. **Should Print say which options it has rewritten?** In "Which vitamins are in carrots?", the answer "A and C" becomes "B and C" in version 2. You kept that rule, but only reading each version shows it. The other way about, "a + c.", "a/c", "A thru C" and "Both 1 and 3" are left as typed while their options move.
5. **Should options in two columns be flagged?** `*A. Jupiter   C. Venus / B. Mars   D. Earth` is a question with two options, and version 2 has "A. Mars   D. Earth".
6. **Should a repeated option or number be flagged?** With "Jupiter" as both A and B, one of them is marked wrong. If a second section starts again at 1, the key has two rows numbered 1, and Print says "Questions 1 and 1 have the same right letter".
7. **Are the limits in README.md still wanted?** A heading that says "The Pacific Ocean is the largest ocean." gives that answer away unmarked. So does "The marshes of these islands, where food is plentiful" beside "Iceland" and "Norway", and it keeps all three in place. A mistyped "C.Venus" after a blank line prints as a heading. "Why: Unlike B, …" keeps its old letter after a shuffle.
