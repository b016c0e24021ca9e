# Exam Questions Without Giveaways

This is an editor for people who write multiple-choice exams. It highlights wording that gives an answer away, such as an option that's much longer than the rest, or the only one that fits the grammar. Hunch, a pretend candidate who knows nothing, sits your paper from those clues alone, and you watch its score fall as you revise. When you're done, the page prints three versions of the paper, with their key.

It's a web page with no server, and your paper stays in your browser. It's written in Stet, whose pages are experimental, and it has only been tried in Chromium.

## Try it

Run this in the project's folder, and open the address that it prints.

    stet run --watch

The page opens on a sample. Click **New**, and paste in this paper. A star marks each right answer.

```
Science quiz

1. A frog is an
A. reptile
*B. amphibian
C. mammal

2. Which planet is largest?
A. Mars
B. Venus
*C. Jupiter
```

1. **See the clue.** The margin says "fits the grammar" beside "amphibian", and Hunch scores 1 out of 2. Its answer sheet gives the reason: No other option agrees with “an”.
2. **Reword the question.** Change `A frog is an` to `What kind of animal is a frog?` The highlight goes, and the score falls to 0 out of 2.
3. **Print it.** Open the **Print** tab, choose **Version 1**, and click **Print this sheet**. Do the same for **Version 2**, **Version 3** and **Key**. Every sheet says "Draft 884978", so you can tell that they belong together. This is the key:

| Question | Version 1 | Version 2 | Version 3 |
|-|-|-|-|
| 1 | B | C | A |
| 2 | C | A | B |

## What's proved, in short

Stet's prover has shown that these hold for every paper:
- Hunch never sees the stars, and each of its guesses comes from a clue.
- A question is only scored, shuffled or printed if it has exactly one starred answer.
- A shuffle loses no option, and keeps the star with its answer. Each version has the questions that you typed, and its key leads to the starred options.
- Your notes are on no candidate's copy, and they change no guess or key.

The rest is only tested. That includes finding most of the clues, all that the page draws, saving and undo. It also includes telling whether wording like "Both A and C" refers to other options, which goes by rules of thumb. Where those are wrong, a key can be wrong with no warning. So read over any question that mentions letters or other options, after a shuffle and in versions 2 and 3.

Below are the rules, their [limits](#limits), [what's proved in full](#whats-proved-in-full) and a map of [the code](#the-code).

## Writing a paper

Type or paste questions as ordinary text, and star each right answer.

- A question has two to eight options, each on one line, labeled like `A.`, `a)` or `(a)`, with a space after the full stop. One star goes beside the letter or at the end of the line, so put wording like “A\*” or “\*p” in quotes. Numbers are optional, and other lines are headings. A zero-width space or a mark of direction, as a paste may bring, counts as a space around a label or a star.
- A stem can list statements numbered 1, 2 and so on, with no blank line before any of them.
- You can type anything, but a question without exactly one starred answer is flagged, isn't scored or shuffled, and stops the paper from being printed.
- Click a question, a tag in the margin or a row of the answer sheet for Hunch's reasons and some advice.
- In the sample, **Show me a fix** mends each giveaway for you, in any question that you haven't reworded.
- One paper is kept in your browser, in a way that outlasts a crash. **Download** and **Open** use plain text files.

## Hunch's clues

| Clue | One option alone… |
|-|-|
| Stated elsewhere | is stated in another question |
| Fits the grammar | agrees with "a", "an", or a singular or plural lead-in |
| Echoed word | repeats a word of the question, in some form |
| Much longer | is half as long again as any other, and by 15 characters or more |
| Most cautious | hedges with a word like "usually", or does without ones like "always" |
| Catch-all | combines others, as "Both A and C" does |

Hunch picks the option with the most clues, and a tie goes to the clue that's higher in this table. With no clue it leaves a blank, so a clean paper scores 0. A clue that leads to a wrong option is marked more faintly, as a decoy.

An option of two or more words that each begin with a capital is a name. Its last word alone states it, as "Shakespeare's Macbeth" states "William Shakespeare", when all of these are so:
- That word is in another question's stem. It may be in either case there, but a word like "More" or "May" needs its capital.
- No other option of its own question has that word.
- The two stems share some other meaningful word.

An option that speaks of the others, like "All of the above" or "Either A or B", is left out of the length clue and all of the grammar clue. It's never marked by them, and never compared with the rest. If only one option remains, that isn't much longer, though it may still fit the grammar. Nor does such an option count as doing without words like "always".

Where a reason could quote any of several options of one question, it gives the quote that's first in alphabetical order, ignoring case. An accent only breaks a tie, and if only the case differs, capitals come first. So it is with the options that overreach, each of which offers its first such word, and with those that state an answer equally well.

## Shuffling

**Shuffle options** reorders the options in your text. Undo reverses that, like any other change. The printed versions follow these rules too.

- **Letters that name options follow them.** "A and C" is taken to name options unless the wording casts doubt on that, so "Vitamins A and C" isn't rewritten. A plain list like "C and A" is tidied to "A and C", but "C and neither B nor A" isn't, and nor is a list that goes on to give a reason.
- **"Both A and C" only changes places with its own kind,** so that "A. Both B and D" is never printed. So the sample's question 6 has the key D, D, D, and Print names it.
- **An option like "None of the above" keeps its own place,** and nothing moves past it. If an option opens with "all", "any", "both", "either", "neither" or "none", then "previous", "earlier" and "prior" count as "preceding" does, for Hunch too. So "All of the previous reasons" stays last.

### Questions that keep their order

Where wording may depend on the order of the options, the question is left just as you typed it, in all three versions and by **Shuffle options**. Both name it. Letters in a stem or a heading are never updated, so the first two cases are about those.

- **Its stem has one of its own labels,** as a capital standing alone or in parentheses in either case, or says something like "option b". "°C", "°F" and the word "A" that opens a sentence or a quotation don't count. A sentence may open a line or follow a colon, but the A of "A is" or "A and" is a letter.
- **A heading anywhere above it** has such a label straight after "choose", "select", "mark", "option" or "choice", in any case and on the same line. A letter that opens a list, like "A, B or C" or "A to D", doesn't count.
- **It's unclear whether an option's letters name others,** as with blood groups, "Only A correct", or "a and b" under a formula.
- **An option is nothing but two or more of its question's labels,** as single letters in either case, joined by plus signs, hyphens or dashes. So "a + c" and "a-b-c" count, even if you meant algebra.
- **An option seems to name others, but one of its letters has a sign attached,** as in "C and C++", "A and B-" or "B and B′". Brackets, quotes and ordinary punctuation aren't signs.
- **An option picks out particular others by their place,** as "Same as above", "The last two", "Both of the previous two" and "All but the previous option" do.
- **An option is nothing but two or more places,** with joining words like "both", "the", "and" and "only". A place is "first" to "eighth", or "last". So is an option's number, as in "Both 1 and 3", unless the stem lists numbered statements or there's a sign, as in "1/2".

**Shuffle options** keeps one more kind, so that it never makes an [accepted clue](#accepting-a-clue) go out of date. Hunch reads the letter in "Only B" as a word, so "vitamin B" in another stem can state that option. If new letters would put an accepted clue out of date, their question keeps its order, and the page says so. If those letters aren't in the clue's own question or the one that it quotes, every question with such letters keeps its order. The printed versions still move them.

## Printing

**Print** has three versions of the paper without the stars, a separate key, and a copy for the moderator.

Version 1 is in your order. The other two are drawn question by question, so no one table turns a neighbor's letters into yours, and the same paper always gives the same versions. Notes, blank lines and spaces at either end of a line make no difference to the orders, the keys or the draft number, while the same questions and headings are read. That goes for an indent too, though it's printed. Any other edit draws them afresh. So does a blank line that changes what's read, as when it parts a heading from a stem that has no number.

- With three options or more, each option, right or wrong, has a different letter in each version.
- With two, version 2 swaps them, and version 3 is as typed.
- Where a shuffle's rules limit an option's moves, the same goes for each set of options that may change places. So the two options above "None of the above" swap in version 2 alone, and an option that has no other to change with keeps its letter.
- On the versions and the moderator's copy, headings and stems keep their indents and spaces, and options keep the spaces inside them. Blank lines within a stem, or between two headings, print as one gap. Long lines wrap. A paper's first heading is its title, and is larger on the versions, so put a title above a poem or a program.
- Above the sheets, Print names each question whose key has some letter twice. It says nothing if there's none, and this is never printed.

**The moderator's copy** is Print's fifth sheet, and is there just when the others are. It's headed "Not for candidates", with the draft number and Hunch's score. It has the whole paper in your order, with every note in its place and each right answer marked. Under each question are its key letters in the three versions, and each clue to its answer, with its kind, its reason, and "accepted" or "to fix". Notes are on no other sheet.

### Lines that stop the printing

A line that isn't read as an option, such as a heading or a line of a stem, has a stray star if any of these is so:
- A star begins or ends it, spaces aside. So a bullet or a footnote needs another mark, like • or †.
- A star stands beside a single letter that opens it as a label would, as in `B*.frog`, `B.*frog`, `(*b) frog` or `J. *frog`.
- It has a star anywhere, and also the labels A and then B, as in `Largest? A. Mars *B. Jupiter`. Each is written as an option's would be, and stands between spaces or the line's ends, stars aside.

Such a line shows an answer if it begins (spaces aside) with "Answer:", "Correct answer:", "Ans:" or "Ans.", in any case, and has a letter or digit after that. So "Answer: \_\_\_" and "Answer all questions." print, but "Answer: \_\_\_ cm" doesn't.

The margin says "stray star" or "answer shown", and "stray star" if both are so. Print refuses, shows the line and says how to mend it. Neither stops a question from being scored or shuffled.

Anything else is wording and prints as typed, even if you meant it for an answer. That goes for the stars in `2*3`, `(a)*(b)` and `Largest? A.Mars *B.Jupiter`, and for a line like "The answer is B" or "Answers: 1 B". An option's own line isn't searched, so `B. Mars *C. Venus` prints with its star.

## Notes

    1. A frog is an
    A. reptile
    Why: it has no scales
    *B. amphibian
    Accepted: No other option agrees with “an”. It's only a warm-up.
    Explanation: Frogs hatch with gills.

A note is one line that begins (spaces aside) with "Private:", "Explanation:", "Rationale:", "Why:" or "Accepted:", in any case. It can go anywhere, even inside a stem or among options. The editor sets it apart, and its margin says "not printed".

The paper is read as though its notes weren't there. A note is never a stray line, a stray star or a shown answer. Hunch doesn't read it, and it has no effect on the versions, the key or the draft number. Line numbers in messages still count it. Notes are ordinary text for saving, Undo, Download and Open, and **Show me a fix** keeps them. But if you paste in another paper that shares only a note with yours, the chart still starts over.

An unbroken run of "Why:" and "Accepted:" notes straight under an option belongs to that option, and a shuffle moves them with it, in their order. A blank line or another kind of note breaks the run. Any other note stays where it is, so one between the second and third options is still there afterwards.

### Accepting a clue

On the answer sheet, each clue to the right answer has an **Accept** button. It adds a line straight under that option, with "Accepted: " and then Hunch's reason. One Undo takes that back, and you can type your own words after the reason.

- A clue is accepted just while its option has an "Accepted:" note that begins with its exact reason. It then has no button, is marked faintly and says "accepted".
- That goes by the clue and not by the star. So if you move or delete the star, the note still accepts its clue, though only a right guess is counted.
- An "Accepted:" note that accepts nothing says "out of date" in the margin, on a phone too, and on the moderator's copy. That doesn't stop the printing.
- **Next to fix** skips a question with no fault once every clue to its answer is accepted.
- A real candidate could still use the clue, so Hunch's guesses, score and chart don't change. Beside the score, "2 accepted" counts the right guesses whose option has all of its clues accepted. Nothing is said if there are none.

## Limits

**These can still spoil a key, with no warning:**
- A letter that the rules miss: "choose b" in a stem, "Answer A", "Choose option a" or "Choose A or B" in a heading, or "C in question 1" in another question.
- An option that's left behind by those it means: "The 1st and the 3rd", "The fifth option", "The first and third metals", "Both of the preceding two", "A thru C", or the last letter of "Both B and C, because A insulates". So are "2a + c", "a/c" and "a + c." with a full stop, which are taken for algebra.
- Letters that are rewritten though they name no options: "A and C" for two vitamins, or "C and C ++" with a space.
- A line that's misread: "E. coli doubles…" as one more option, options in two columns, or "Q.21" as wording. A repeated option or question number isn't flagged.
- Mixed-up pages, since only a version's first page says which it is.

**Some questions keep their order needlessly.** That costs only the guard against copying, and Print names them. It happens with "vitamin C" or "44 B.C." in a stem, with "CHOOSE A WORD" in a heading, and with "1 and 3" as plain numbers or under statements that are labeled "(1)". A heading goes on counting in later sections. "All previous records" keeps its place, and Hunch takes it for a catch-all.

**The clues are rules of thumb for English.** They match words and not meanings, so they miss a paraphrase and sometimes mark a coincidence.
- Headings aren't searched, so a passage that several questions share can state an answer unmarked.
- Hunch misses some answers that another question states word for word, such as "8" before "A spider has 8 legs", "Au", or "World War II" beside "World War I".
- The rule for names knows capitals and not people. It misses "Leonardo da Vinci", a surname that comes first, and stems that share no word. It takes "Pacific Ocean" for a name, and "Milton Keynes" states "John Milton" if the stems happen to share a word.
- An option that speaks of the others is known by its wording alone, so "The first two years of life" and "The cells of these plants" are taken for one, and "a + c" isn't.
- "A frog is an (1 mark)" gets no grammar clue, and "A + C" isn't a catch-all.

**Some lines are printed though they shouldn't be.**
- Print doesn't stop for "Key: B", "Answers: 1 B", an answer or a note at the end of another line, a second star within an option's line, a note's second line, or "Explanation - …" without its colon.
- Two layouts aren't flagged, since they look like real headings and statements. A mistyped last option like `C.Maybe` prints as a heading if there's a blank line above it. A title, an unfinished question 1 and question 2, with no blank line among them, are read as one question with two statements.

**Some lines stop the printing needlessly.** Numbered instructions, like "1. Answer all questions.", and a dialogue's "A:" and "B:" in a stem, are taken for questions or options.

**Notes have three limits.**
- A note that's typed on a blank line takes its place, so a gap there is no longer printed.
- A note's second line is ordinary text, so it's read and may be printed. Begin each line as a note.
- A note's words are never rewritten, so letters in it that name options go stale in a shuffle.

## What's proved, in full

Three gaps are shared by the rules below.
- **The proofs go by what the page takes your words to mean.** The rules of thumb under "Shuffling" tell it whether wording refers to options, and those are only tested. Where they're wrong, a shuffle or a printed version can change a question's meaning, as "Limits" shows.
- **All that the page draws is only tested,** from the highlights to the printed sheets, their spacing and their key. So are saving, undo and the chart.
- **The proofs don't rule out a crash or a hang.** That no text causes one is only tested.

**The candidate never sees the answer key.**
- Proved: two papers whose questions have the same numbers and wording get the same clues and guesses, wherever their stars are.
- Proved, from the typed text: starring an option, or taking its star away, changes no wording and no guess, so long as the line is still read as an option. A star at either end of the line always stars that option, unless it's empty.
- A stray star marks no answer, and may change what's read. "(*b) frog" isn't an option, though "(b) frog" is.

**Every guess names its clue.**
- Proved: there's a guess just when a clue was found, the guess is one of those clues, and no other option has more of them. A tie goes to the clue that's higher in the table.
- Only tested: finding the clues, apart from what's proved next, and what's said about them.

**Adding an option that speaks of the others never changes which option is marked for its length or its grammar.**
- Proved: wherever such an option is added, each of those clues finds the same option as before, or still none. "Much longer" finds an option just when its rule in "Hunch's clues" says so.
- Only tested: splitting a question into words, which options speak of the others, and which agree with a lead-in.

**A shuffle keeps the right answer with its text, and updates options like "both A and C".**
- Proved: the shuffled text has the same questions, numbers, stems and headings. No option is lost or repeated, and the same one is starred.
- Proved: each option keeps its wording, except for letters that the page takes to name other options. Those follow their options, and stay capital or small. They keep their order too, unless the page takes the option for a plain list like "C and A", which is sorted.
- Proved: a faulty question is left as it was, and so is one whose wording the page takes to depend on its order. An option that it takes to depend on its place, like "None of the above", stays put, and nothing moves past it. An option that Hunch takes to speak of the others is never shuffled as plain wording.
- Only tested: that every option still means what it did, that a shuffle moves anything, and that the button only lets "Both A and C" change places with options of its own kind.

**Each question has exactly one starred answer.**
- Proved: every line that's labeled like an option is an option of just one question, and its wording is all that follows the label, apart from spaces and stars at either end. That goes for a line like "E. coli doubles every 20 minutes." too, even after a blank line.
- Proved: a question has an answer just when it has a stem, no stray line, and two options or more, lettered in order and none empty. Exactly one of them must be starred, with one star, and that's the answer.
- Proved: the score is out of the questions that have an answer, and counts the guesses that match.
- Only tested: reading a question's number, which question a line goes to, which prose is a stem, a heading or a stray line, and which fault is named.

**Every version has the questions that were typed, and its key leads to their answers.**
- Proved: all three versions exist just when every question has an answer, no star is stray and no line shows an answer. Each has every question once and in order, with its number and its stem, whose lines have all their spaces, and a gap just where they weren't next to each other, notes aside.
- Proved: version 1 has the options as typed. What's proved of a shuffle's order and wording holds for versions 2 and 3. The key gives the starred option's place in each version.
- Only tested: that the headings are printed, each in its place and with its gap, and that an edit changes the draft number.

**A question that keeps its order has its options exactly as typed, in every version and after any shuffle.**
- Proved: that's so of each question that the page takes to depend on its order, by its options, its stem or any heading above it. Of the questions with no fault, just those are picked out to be named.
- Only tested: finding the headings, and the labels, places and signs that keep a question in order, the sentence that names it, and that a question which is held for an accepted clue is left as it was.

**Notes, blank lines and spaces at the ends of lines never change a key or the draft number, while the same questions and headings are read.**
- Proved: two papers that differ only in those ways, and are read alike, have the same options in the same order in each version, the same keys and the same draft number.

**In the printed versions, every option changes its letter as far as it may.**
- Proved: an option that may change places with two others or more has a different letter in each version. With just one other, it swaps in version 2 and is back in version 3. Any other option stays, as do all of a question that keeps its order.
- Proved: a question's key has three different letters if it has three options or more, the page takes them all for plain wording, and it doesn't keep its order.
- Only tested: that the orders vary from question to question, with none favored.

**Print names a question just when its key has some letter twice.**
- Proved: which questions those are.
- Only tested: the sentence that gives their numbers, and that it's never printed.

**No stray star, no answer's star and no line that shows an answer is on a candidates' copy.**
- Proved: a line is flagged just when it's as "Lines that stop the printing" describes, and by that name, and no heading or stem line of any version is such a line.
- Checked on every call: an option's wording, which is all of it that's printed, neither begins nor ends with a star.

**Adding, changing or deleting notes changes no fault, clue, guess, score, candidates' copy, key or draft number.**
- Proved: a line is a note just when it's as described above, and no option is one. Two texts that differ only in their notes have the same paper, and so the same faults, clues, guesses and score, the same versions with their keys, and the same draft number. No heading or stem line of any version is a note.
- Only tested: that the page draws those, the line numbers in messages, that a fix keeps the notes, and all of the moderator's copy.

**A shuffle loses no note and changes none, and an option's notes stay with it.**
- Proved: in the shuffled text, each option has the notes that were its own, word for word and in their order, and every other note is where it was. All that's proved of a shuffle above holds with notes too.

**A note accepts only a clue to its own option, and only with the very reason that it gives.**
- Proved: a clue is accepted just when an "Accepted:" note that belongs to its option begins with its reason. A question is left to fix just when it has a fault, or a clue to its answer that isn't accepted. The count is of the right guesses that have all of their option's clues accepted.
- Only tested: the line that Accept adds, and which notes the margin and the moderator's copy call out of date.

**A shuffle never makes an accepted clue go out of date.**
- Checked on every shuffle of a paper with an "Accepted:" note: the new text is marked again before it's used. It's proved that this check passes only if each accepted clue is still accepted, for the same reason and on the same option.
- Only tested: that a reason's quote doesn't depend on the order, which questions are kept in order so that the check passes, and that keeping them is enough. If it weren't, the button would fail and change nothing.

## The code

    stet prove          # proves the claims
    stet test           # runs the tests, some of them in Chromium
    stet release        # writes the site to site/dist

It's all in site/src. desk.stet has the state, app.stet and views/ draw it, and the rest has no vars or views.

| Where | What |
|-|-|
| paper/ | Reads the text into questions and stars, sets its notes aside, and finds the lines that mustn't be printed. The rules of thumb are in references.stet for an option's letters, places.stet for its places, and labels.stet for stems and headings |
| language/, clues/ | Characters, English, and a file for each kind of clue |
| candidate.stet, marking.stet | Guessing without the key, and then marking with it |
| acceptance.stet | Which clues the notes accept |
| shuffle/ | Which questions keep their order (kept_order.stet), which options may change places (groups.stet), new orders, and the check on accepted clues |
| printout/, moderation.stet | The versions, the draft number, the warning about copying, and the moderator's copy |
| markup.stet, work.stet, sample.stet | The highlights, what's saved, and the sample with its fixes |

To see what the proofs mean by an option, read paper/option_line.stet, and by a change of layout, paper/layout.stet. The files whose names end in _promise.stet say what they mean by a shuffle, a printed version, adding an option and changing notes. The longer lemmas are in each folder's proofs/.

Tests are beside the code that they check, and helpers.tests has what they share.

It uses Stet's look, icons, tabs, dialog, toasts, tooltips, uploads, extra/undo, and extra/data_table for the key. These parts were left:
- extra/code_view's `CodeField` doesn't wrap lines and has one kind of mark, where a paper needs wrapped prose, six colors and a margin.
- widgets/shortcuts' `Listener` leaves Ctrl+Z to a text field, whose own undo knows nothing of a shuffle. So only its `keys_of` is used.
- extra/panes fills a fixed space, where this paper scrolls with the page and the side panel splits in two on a phone.
- extra/sortable would be a second way to edit what's meant to be ordinary text.
