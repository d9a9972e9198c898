# What Will I Be

This game is a playground fortune that you get to rig. Letters stand in a chalk circle, and each word of a skipping chant counts round by its length and knocks one out. You pick words, or write your own, so that the fallen letters spell the job you want. The page synthesizes the singsong, the slap of the rope and the bells itself.

It's written in Stet, whose pages are experimental, and it has been tried only in Chromium.

## Run it, and win a first job

    stet run --watch                # serves http://127.0.0.1:8080, with Node 22.15 or later
    stet prove --thorough           # proves the claims
    stet test --thorough --scripts  # runs the tests, some of them in Chromium
    stet release                    # writes the site to site/dist, to serve from any folder

On a first visit the goal is PILOT, and the circle reads R L B T A P E I K O, clockwise from the arrow. Pick these five words from the tray.

| Pick | It counts | Fallen so far |
|-|-|-|
| magpie | R L B T A P | P |
| in | E I | PI |
| your | K O R L | PIL |
| cherry | B T A E K O | PILO |
| pie | R B T | PILOT |

When the count ends, the page says "You'll be a PILOT!" You get a gold star too, because "pie" rhymes with "magpie".

## The rules

The rules in bold are the owner's, and must always hold.

### Counting and sound

- Counting skips the letters that are out, and resumes just after the last one that fell. The number beside a letter is its steps from the arrow, and a longer word goes round again.
- **Every letter of a word, picked or written, is counted in this way and gets one beat. An apostrophe gets none.**
- Skip knocks the remaining letters out with no beats, which is your own choice, as mute is.
- A count waits up to three seconds for the sound. While the browser withholds it, as in a phone call, the count goes on in silence, and the missed beats aren't played afterward.

### Circles and goals

- There are twelve circles, each with two named jobs and a mystery job that has only a clue. The clue stays up while that job is the goal, until it has been spelled.
- You can make a circle of up to 18 letters for two or three jobs of 3 to 10 letters, and send its link to a friend. If you leave it, Back returns to it.
- Every circle has a known chant for at least two jobs, and no job is the start of another.
- Your goal in a circle starts as its first job. **It changes only when you choose a job or spell one,** and singing from the book counts as spelling one.
- **Choosing a job never changes an unfinished chant, so it needn't ask first.** It rubs out a finished chant, which the book has.

### Changing a chant

- **No word is in a chant twice, whether picked or typed.** Words that differ only in capitals or the kind of apostrophe are the same, though "well" and "we'll" aren't.
- You can take a word back, remove any word, drag words into another order, or press one to rewrite it, even in a finished chant. The count starts again from the first word that changed. Cancel or Escape gives up a rewrite.
- A chant is over as soon as it spells a job. If an edit spells one partway, the later tiles go back to the tray, and later words of your own are gone.
- Rub out clears the chant. It asks first if the chant has a word of your own and hasn't spelled a job, and declining or Escape changes nothing. Take back and removing one word never ask.
- Backspace takes a word back, S sings or skips, H gives a hint, and M turns the sound off or on, except while you're typing a word.

### Your own words

- You can write a word in the field under your chant wherever you could pick a tile. As you type, you're told its length and the letter that it would knock out.
- A word has 1 to 18 letters from A to Z, and keeps its capitals. It may have one apostrophe, ' or ’, between two letters, and spaces around it are ignored. Anything else is refused with the reason, and stays in the field.
- Typing a word that's in the tray uses its tile. Any other is your own word, which looks handwritten, makes the chant your own chant, and is gone once it leaves the chant.
- Your word rhymes only if it's in site/src/rhyme.stet, whatever its capitals, so "Sky" rhymes with "pie" and "July" doesn't. It's then sung, colored and set out as a rhyme, and so is a tile that rhymes with it.

### Winning, and the book

- Spelling a job earns a tick, or a gold star if the last word rhymes with an earlier one. Words that count as rhymes share a color.
- **Only a chant made wholly of its tray's words earns a tick or a star, and your own chant never replaces one in the book.**
- Your own chant gets the fortune, the plain fanfare and a pencil mark, and names a mystery job. The job is still left to do, so the fortune's button may offer it again "with the tray".
- A win is saved at once in this browser's book, which can sing it again and never loses a job or a star. For each job it keeps your newest own chant, and the newest tray chant unless that would cost a star.

### Remarks and hints

- If a letter leaves your goal, the remark gives the fewest words to take back, and any other job that the letters begin, without naming a mystery.
- Hint goes on from your chant toward your goal. In a tray chant it takes back more than the fewest words if those left would lead to a dead end, or if its search gives up, which it does after 5,000 tries.
- **If the search can finish a tray chant, Hint sends you back only for a gold star that you lack, and says so.** It goes after a rhyme just when the job has a tick and no star, and mentions the star just when that takes back more.
- Your own chant is never a dead end. While its letters begin the goal, Hint gives the shortest length that knocks out the next letter, and otherwise the fewest words to take back.

### Coming back

- **An unfinished chant comes back whole, with its goal, in any circle.** A circle with no chant keeps its goal too, and a page that Back or Forward returns to shows what's saved. The book asks before it sings over an unfinished chant.
- Unless its address names a circle, the page opens on the furthest that has had a win, even by your own chant.
- Two tabs don't follow each other, and the later change is kept. Changing the words in one saves them with the goal that it shows, while choosing a job leaves the other's words alone.
- **Sing it, Skip and counting never change a circle's saved words or goal, in any tab.**

### Sending a chant

- Send is on your fortune, and on each chant in the book. It copies a link, or shows it if it can't be copied. The link has no spaces or apostrophes, and doesn't show the words or the job.
- **A link gives exactly the words that were sent, with their capitals and apostrophes, in the same circle, and they spell the same job.**
- The chant waits for Hear it, Sing it or S, since a browser makes no sound before a press. It can be skipped or sung again, but not changed, and no job's card is chosen meanwhile.
- **A sent chant never changes the book of whoever opens it.** Its fortune names the job, gets the plain fanfare and has no Send. It earns no mark, and a mystery job's card stays a mystery.
- Have a go puts it away, and brings back your own goal and unfinished chant. So does choosing a job or another circle, or singing from the book. Until then a reload brings it back, and afterward neither a reload nor Back does.
- A link sings nothing if it was cut partway through its chant, or if its words couldn't have been played in its circle or don't end by spelling a job. The page says so once, and opens as usual.

### Screens

- A phone of 390 by 800 shows each of the twelve circles together with all its words, the field for your own, and the end of your chant, which scrolls sideways. After a rewrite, the chant shows the rewritten word.
- From 320 wide, with text of up to 24 pixels, the chant's four buttons are within the screen's width, and every other control can be scrolled to.
- In a light or dark high-contrast theme, the page takes the theme's colors on a plain ground, and the chosen job and circle are filled in. Rhymes then have no colors of their own.

### Limits

- "A" or "an" goes by spelling, so you may be "an UROLOGIST".
- A link that's cut before its chant begins is taken as a circle's link.
- A reload may finish a count in silence.
- An unwon homemade circle is found again only by its link or the browser's history.
- Full storage loses an unfinished chant unannounced, and an unreadable book starts afresh.
- Other pages on the same site share its storage.
- A smaller phone, larger text, a big homemade tray or a very long verse may need scrolling.
- The page has no font of its own, so your own word is in the device's handwriting font, or else in italics.

## What's proved, and what's only tested

The proofs cover the game's logic, and measure it against rule.stet, a few lines that share nothing with the code. They say nothing about a call that panics, and the claims about the page rest on Stet's experimental model of one.

Three things are only tested, whichever rule they serve. The first is that each control does what was meant, and that the page shows the right things. The second is storing and loading. The third is whether a word is well formed, is the same as another, matches a tile or rhymes, which the proofs take on trust.

| Subject | This is proved | This is only tested |
|-|-|-|
| Counting (ring, puzzle) | A chant spells just what rule.stet says, no letter falls twice, and the standing letters are listed in counting order. | A letter falls only once its word has been sung. |
| Beats (beats, round, game, music, app) | Each letter has one beat, in the right order and place, and only a word's last knocks a letter out. An edit counts again from its first change. Each counted beat goes to the speaker once, unless it's skipped or muted. | The page keeps counting, and each beat is audible and on time. |
| Circles (puzzle) | Known chants are checked whenever a circle is made. The check refuses only too few jobs, a wrong chant or a job that starts another. | Make a circle finds a circle for the jobs that it accepts, and every known chant rhymes. |
| The goal (round) | It starts as the first job, and an edit or a count changes it only to a job that's spelled. A finished chant's goal is its job. Choosing one keeps an unfinished chant and its count. | Only the cards and the fortune's button choose a job. |
| Edits (chant, round) | No word is repeated or follows a job, and any other tile or well-formed word can be added while there's room. An edit keeps the other words in order, and cuts them short only at a job. The game knows just which chants Rub out has to ask about. | Rub out asks just then, and heeds the answer. |
| Typing (word, round) | A word is refused just when it's badly formed, is repeated or has no room. Otherwise it has 1 to 18 letters, and is a matching tile or what was typed. The letter that's foretold is right. | A tray's word uses its tile, and the right reason is given. |
| The book (book, rhyme, round) | Writing a chant keeps it unless that costs a star, and touches no other job or kind of chant. A win is your own just when a word isn't in the tray, and has a star just when it's a tray chant that ends on a rhyme. | A win is written at once, and only tray chants give ticks. No job's name has a slash, which the proof assumes. |
| Remarks and hints (round, hint) | The game finds how many letters match the goal, and exactly which tiles would knock out the next. A hint takes back no word that the search can go on from, unless a star was wanted and it's marked so. An own chant is never called a dead end, and the length that's found for a letter is the shortest. | The search is right, dead ends are spotted, and hints lead to the goal. The star is wanted and mentioned at the right times, and the wording and numbers are right. |
| Saving (round, saving, game, counting, app) | What was saved gives back the words, the goal and the count, and even a damaged save gives a chant that keeps the rules. Only an edit, a choice of job or singing from the book reaches the functions that save words or a goal. Sing it, Skip and counting save nothing, other than by the function that saves the count. | That function leaves the words and the goal alone, and nothing edits the chant as it's counted. |
| Sending (link, round, app) | A winning chant's code has only letters, digits, - and _, and gives the same words and job in the same circle. Words are accepted just when they could have won there. No edit or count changes a sent chant or makes it yours, and the one step that writes a win in the book leaves a sent chant out. | A link has the right code and circle, and a cut code gives nothing. Nothing else changes the book, a sent chant's words never become yours, and your goal and chant are kept. |

The screens are only tested, in Chromium with the fonts at hand. A phone's fonts may be wider, and no test can raise its keyboard. The sound is tested to be in tune, loud enough and unclipped, from its samples to real Web Audio, but nobody has yet judged it by ear.

## The code

The code is in site/src, where x.css and x.tests go with x.stet.

| Kind | Files |
|-|-|
| Only for proofs | rule, proofs/ring |
| Rules, with no vars or views | ring, word, chant, rhyme, puzzle, beats, round, draft, hint, book, link |
| Circles | circles, careers, inventor, homemade |
| Sound | tune, synth, music, speaker |
| State | game, address, saving, progress, hinting, counting, keys |
| Views | app, stage, skippers, chalk, jobs, coach, tray, slate, pencil, fortune, envelope, sending, hopscotch, tools, album, maker, help |

game.stet holds the round, and makes every move. address.stet says what a link does, saving.stet says when something is saved, and progress.stet stores it. hinting.stet keeps the hint that hint.stet finds, and counting.stet runs the count's clock.

These tests have no .stet file of their own.

| File | What it does |
|-|-|
| two_tabs.tests | It plays in several tabs at once, by hand and at random. |
| session.tests | It plays at random, and compares what's shown and sung with a plain model. |
| rewriting.tests | It types over a chant's words. |
| timing.tests | It checks when each beat is due, and that every way of starting a count wakes the speaker. |
| layout.tests | It measures what a phone shows, and checks that no number touches a letter's ring, that the longest words fit, and that a fortune is in sight for its sender and their friend. |
| player.tests, helpers.tests | They hold the shared helpers, for the page and for the rules. |
| test/back.mjs | It goes Back and Forward in a real browser. |
| test/uncopied.mjs | It copies links with a clipboard that refuses. |
| test/large-text.mjs | It looks for every control at nine widths and five sizes of text. |
| test/contrast.mjs | It checks that nothing loses contrast in a high-contrast theme. |
| test/recording.mjs | It records a chant, and checks its tune and its rhythm to within 10 ms, even with late timers. Nothing may clip or sound while muted, missed beats come one at a time, and a fanfare gives way to the next sound. |
| test/sound.mjs | It checks that real Web Audio gets every beat, even if it's slow to wake, and that a click or a key ends a suspension. |
| test/support/browser.mjs | It holds the scripts' shared helpers. |

Some changes would break old links. A homemade circle's link holds only its jobs and a seed, so its circle changes with inventor.stet's fillers and rhymes, and with those rhymes' words in rhyme.stet. A chant's link adds its words as a JSON list in base64, and stops working if its circle's letters or jobs change. homemade.tests and link.tests each pin one link, and progress.tests pins the stored form of a draft.

The page uses Stet's look, icons, sortable, tabs, dialog, toasts, tooltips and shortcuts. It leaves out extra/undo, since Take back needs no history, and the combobox, since the field for a word offers no list.
