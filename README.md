# What Will I Be

A playground fortune that you get to rig. Letters stand in a chalk circle, and each word of a skipping chant counts round by its length and knocks one out. Pick words, or write your own, so that the fallen letters spell the job you want. The page synthesizes the singsong, the slap of the rope and the bells itself.

It's written in Stet, whose pages are experimental. It has been tried only in Chromium.

    stet run --watch                # serves the page, with Node 22.15 or later
    stet prove --thorough           # proves the claims
    stet test --thorough --scripts  # runs the tests, some of them in Chromium
    stet release                    # writes the site to site/dist, to serve from any folder

## The owner's rules

These must always hold:

- Choosing a job never changes an unfinished chant, so it needn't ask first.
- The goal changes only when the player chooses a job or spells one.
- An unfinished chant comes back whole, with its goal, in any circle.
- Only a chant made wholly of its tray's words earns a tick or a gold star, and the player's own chant never replaces one in the book.
- No word is in a chant twice, whether picked or typed.
- Every letter that the player writes is counted by the usual rule and gets one beat, and an apostrophe gets none.
- A link gives exactly the words that were sent, with their capitals and apostrophes, in the same circle, and they spell the same job.
- A sent chant never changes the book of whoever opens it.
- Sing it, Skip and counting never change a circle's saved words or goal, in any tab.
- If Hint's search can finish a tray chant, it sends the player back only for a gold star that they lack, and says so.

These settle what the spec leaves open:

- Skip knocks the remaining letters out with no beats. Like mute, it's the player's own choice not to hear them.
- While the browser withholds the sound, as in a phone call, the count goes on in silence, and the missed beats aren't played afterward. A count waits up to three seconds for the sound before it starts.
- The book keeps up to two chants for each job: the newest tray chant, unless that would cost a star, and the player's newest own chant.
- When an edit spells a job partway, the chant ends there, and the later words go back to the tray, or are gone if they were the player's own.

## How to play

- **Choose a job, and pick words** from the tray. The number beside a letter is how many steps it is from the arrow. A longer word goes round again.
- **Your goal** is the job that you last chose or spelled in that circle, or its first job until then. Choosing one rubs out a finished chant, which the book has. A mystery job's clue stays up while it's the goal, until it has been spelled.
- **If a letter leaves your goal,** the remark gives the fewest words to take back, and any other job that the letters begin, without naming a mystery.
- **Change your mind.** Take a word back, remove any word, or drag them into another order. The count starts again from the first change.
- **Hint** goes on from your chant toward your goal. In a tray chant, it has you take back more than the fewest words if those left would lead to a dead end. If the job has a tick and no star, it goes after a rhyme, and says that it's for the gold star when that takes back more.
- **Rub out** clears the chant. It asks first if the chant hasn't spelled a job and has a word of your own, and declining or Escape changes nothing. Take back and removing one word never ask.
- **End on a rhyme** for a gold star: the last word of a tray chant has to rhyme with an earlier one. Words that count as rhymes share a color.
- **There are twelve circles,** each with two named jobs and a mystery job that has only a clue. A chant that spells one is saved at once, in a book in this browser that can sing it again.
- **Come back later.** Each circle keeps its goal and its unfinished chant, within the limits below, and the book asks before it sings over one. A page that Back or Forward returns to shows the saved chant and goal.
- **Two tabs don't follow each other,** and the later change is kept. Changing the words in one saves them with the goal that it shows. Choosing a job leaves the other's words alone.
- **Make a circle** for any two or three jobs of 3 to 10 letters, and send its link to a friend. A circle holds up to 18 letters. If you leave it, the browser's Back button returns to it.

On a phone of 390 by 800, each of the twelve circles is in sight together with all its words, the field for your own, and the end of your chant, which scrolls sideways. After a rewrite, the chant shows the rewritten word. A smaller screen, larger text, a big homemade tray or a very long verse may need scrolling. From 320 wide, with text of up to 24 pixels, the chant's four buttons are all within the screen's width, and every other control can be scrolled to.

In a high-contrast theme, light or dark, the whole page takes the theme's colors on a plain ground, and the chosen job and circle are filled in. Rhymes then have no colors of their own.

Backspace takes a word back, S sings or skips, H gives a hint, and M turns the sound off or on. None of them does so while you're typing a word.

### Your own words

- **Write a word** in the field under your chant, wherever you could pick a tile. As you type, you're told how many letters it has and which letter it would knock out.
- **Rewrite a word** by pressing it, even in a finished chant. The count starts again from there, unless the word is just as it was. Cancel or Escape changes nothing.
- **A word** has 1 to 18 letters from A to Z, and keeps its capitals. It may have one apostrophe, ' or ’, between two letters. Spaces around it are ignored. Anything else is refused with the reason, and stays in the field.
- **Once each.** Words that differ only in capitals or in the kind of apostrophe are the same, though "well" and "we'll" aren't. Typing a word that's in the tray uses its tile. Any other is your own word, which looks handwritten and is gone when it leaves the chant.
- **Rhymes can't be told from spelling,** so your word rhymes only if it's one of those in site/src/rhyme.stet, whatever its capitals. "Sky" rhymes with "pie", but "July" doesn't. A known word is sung, colored and set out as a rhyme, and so is a tile that rhymes with it.
- **A chant with an own word is your own chant.** Spelling a job with it gets the fortune, the plain fanfare and a pencil mark, and names a mystery job. It earns no tick or star, and the job is still left to do, so the fortune's button may offer it again "with the tray". It does count as a win when the page opens on the furthest circle that has had one.
- **It's never a dead end.** While its letters begin the goal, Hint gives the shortest length that knocks out the next letter, and otherwise the fewest words to take back.

### Sending a chant

- **Send** is on your fortune, and on each chant in the book. It copies a link, or shows it if it can't be copied. The link has no spaces or apostrophes, and doesn't show the words or the job.
- **The link opens its circle, and waits for one press,** since a browser makes no sound before that. Hear it, Sing it or S starts the count. The chant can be skipped or sung again, but not changed, and no card is chosen meanwhile.
- **It's the sender's win.** Its fortune names the job, gets the plain fanfare and has no Send. It earns no mark, doesn't go in the book, and leaves a mystery job's card a mystery.
- **Have a go puts it away,** and brings back your own goal and unfinished chant in that circle. So does choosing a job or another circle, or singing from the book. Until then a reload brings it back, and afterward neither a reload nor Back does.
- **A bad link sings nothing.** That's one that was cut partway through its chant, or whose words couldn't have been played in its circle, or don't end by spelling a job. The page says so once, and opens as usual.

## Limits

- "A" or "an" goes by spelling, so you may be "an UROLOGIST".
- A link that's cut before its chant begins is taken as a circle's link.
- A reload may finish a count in silence.
- An unwon homemade circle is found again only by its link or the browser's history.
- Full storage loses an unfinished chant unannounced, and an unreadable book starts afresh.
- Other pages on the same site share its storage.

## The rules, and how they're checked

The proofs cover the game's logic. "The counting rule" below means rule.stet, a few lines that share nothing with the code, so read it as part of the proofs.

These are only tested, whichever rule they serve:

- **The controls and the picture:** that each button, key and drag does what was meant, and that the page shows the right letters, numbers, marks and remarks.
- **Saving and loading:** that the book, the goal and an unfinished chant are saved, and found again after a reload, a hop or Back. sharing.tests has three tabs play at random, and test/back.mjs goes Back and Forward in Chromium.
- **Looking at a word:** whether it's well formed, whether two words differ only in capitals or the kind of apostrophe, which tile a typed word matches, and which words rhyme. The proofs take these answers on trust.

| Rule | Proved | Also only tested |
|-|-|-|
| Counting skips letters that are out, and resumes just after the last one removed | A word counts the standing letters clockwise, from the top or from just after the last that fell. The last one counted falls, and none falls twice. The standing letters are listed in that order (ring.stet). A whole chant spells just what the counting rule says (puzzle.stet) | That a letter falls only once its word has been sung |
| No word is in a chant twice, whether picked or typed | No edit puts a word in twice. Any other tile or well-formed word can be added, until a job is spelled or the letters run out. Removing, moving or rewriting a word keeps the others in order, and loses none, unless a job is then spelled partway (chant.stet, round.stet) | |
| A typed word is taken, or refused with the reason | It's refused just when it's badly formed, is elsewhere in the chant, or would follow the chant's end. A word that's taken has 1 to 18 letters, and is either a matching tile or just what was typed, less the spaces round it. The letter that it's said to knock out follows the counting rule (word.stet, round.stet) | That a word that's in the tray uses its tile, and which reason is given |
| A chant is over as soon as it spells a job | No word ever follows a job, and an edit cuts a chant short only at a job. A finished chant's goal is the job that it spelled (round.stet) | |
| Choosing a job never changes an unfinished chant | It sets the goal, keeps the words, and has nothing counted again. It rubs out only a finished chant (round.stet) | |
| The goal changes only when you choose a job or spell one | The goal starts as the circle's first job. No edit or counting changes it, unless the chant then spells a job (round.stet). Singing from the book counts as spelling one | That only the job cards and the fortune's button choose a job |
| The remark gives the fewest words to take back | The game finds exactly how many of the chant's first letters match the goal (round.stet) | Turning that into a number of words, and naming other jobs that the letters begin |
| Every counted letter gets one audible beat | Each letter of a word has one beat, in order, and an apostrophe has none. Each beat lands where the counting rule says, and only a word's last knocks a letter out (beats.stet). After an edit, the count starts again from the first changed word (round.stet). Each beat that's counted goes to the speaker exactly once, unless you skip or the sound is off (app.stet, game.stet, music.stet) | That the page keeps counting, and that the speaker makes a beat audible, as described below |
| Each circle has a known chant for at least two different jobs | No circle can exist without them, since they're checked by the counting rule whenever one is made. The twelve are made during the build. The check refuses only too few jobs, a chant that isn't from the tray or doesn't spell its job, or a job that's the start of another (puzzle.stet) | That Make a circle finds one for the jobs that it accepts, and that every known chant rhymes |
| The book never loses a job or a gold star | A chant that's written in the book is kept, unless that would cost its job a star. No other job's chant changes, in any circle (book.stet). A tray chant earns a star just when its last word rhymes with an earlier one (rhyme.stet) | That a win is written at once, and that no job's name has a slash, which the proof assumes |
| Only a tray chant earns a tick or a star, and an own chant never replaces one | A win is your own chant just when one of its words isn't in the tray, and then it has no star (round.stet). Neither kind of chant ever replaces the other in the book (book.stet) | That ticks come from tray chants alone |
| An unfinished chant is there when you come back | Given what was saved of it, the game restores all its words, its goal and how far it was counted, in any circle. Even a damaged save gives a chant that keeps the rules above (round.stet) | |
| Listening never changes the saved words or goal | The functions that save them are reached only by editing the chant, choosing a job, or singing from the book (app.stet). Sing it, Skip and counting save nothing, other than by the function that saves how far the count has got (game.stet) | That this function leaves the words and the goal alone, and that nothing else edits the chant as a count goes on |
| Rub out asks before it loses your own words | A chant has words to lose just when it hasn't spelled a job and has a word that isn't in the tray (round.stet) | That Rub out asks just then, and heeds the answer |
| A hint goes on from the tray chant so far | The words that a hint considers next are exactly the unused tiles that would knock out the next letter (hint.stet) | Which one it picks, spotting a dead end, and that hints lead to the goal. After 5,000 tries the search gives up, and has you take a word back |
| Hint sends you back only for a star that you lack, and says so | Unless a tray chant's hint is marked as for the star, it takes back no word that the search can go on from. It's marked so only when a rhyme was asked for (hint.stet) | That the search's answers are right, that a rhyme is asked for just when the job has a tick and no star, that the mark is used only when the rhyme costs more words, and what the hint says |
| An own chant has no dead end, and its hint is the shortest length | An own chant is never called a dead end. The length that's found for a letter knocks it out, and no shorter one does (hint.stet) | That the letter is the goal's next and is still standing, and how many words to take back |
| A link gives exactly the words that were sent | A winning chant is packed into a code of letters, digits, - and _. Unpacked in the same circle, it gives exactly the same words and job (link.stet). Words from a link are accepted just when they could have won in that circle (round.stet) | That the link has the right code and opens the same circle, and that a code that's cut short gives nothing |
| A sent chant never changes the book | The step that records a win leaves the book as it was if the chant was sent (round.stet), and the book's function for writing a chant is called from nowhere else (app.stet). No edit changes a sent chant, and no edit or counting makes it yours (round.stet) | That the page changes the book in no other way, and never copies a sent chant's words into your own. Also that your goal and unfinished chant are kept |

A tile's number is its size in bytes, so tests check that every tile is plain letters. A proof says nothing about a call that panics, and the claims in app.stet, game.stet and music.stet also rest on Stet's experimental model of a page.

layout.tests measures what a phone shows in each of the twelve circles, that no number touches a letter's ring, that the longest words fit, and that a fortune is in sight for both its sender and their friend. It does so in Chromium with the fonts at hand, and a phone's own may be wider. It can't raise a phone's keyboard. test/large-text.mjs looks for every control on each screen, at nine widths and five sizes of text. test/contrast.mjs checks that words, numbers, letters and icons have at least their usual contrast, in Chromium's light and dark high-contrast themes. The page has no font of its own, so an own word is in the device's handwriting font, or else in italics.

The sound is tested at each stage on its way to the loudspeaker, though nobody has yet judged it by ear.

- **The synthesizer's samples** are in tune, loud enough and unclipped (synth.tests).
- **The page** sends each beat once and on time, and every way of starting a count wakes the speaker (music.tests, timing.tests). session.tests plays at random, and compares what's shown and sung with a plain model.
- **A recording** of the built site's Web Audio has one chant's rhythm, to within 10 ms, and its tune, even when timers are late. After a long hold-up the missed beats come one at a time. Under random presses it never clips, and is silent while the sound is off. A fanfare gives way to the next sound (test/recording.mjs).
- **Real Web Audio** gets every beat, one at a time, even if it's slow to wake, or the chant has come in a link. If the browser suspends the sound, as a phone does for a call, the count goes on in silence until a click or a key wakes it, and the missed beats aren't played (test/sound.mjs).

## The code

It's all in site/src, where x.tests and x.css go with x.stet.

| | |
|-|-|
| Only for proofs | rule, proofs/ring |
| Rules, with no vars or views | ring, word, chant, rhyme, puzzle, beats, round, hint, book, link |
| Circles | circles, careers, inventor, homemade |
| Sound | tune, synth, music, speaker |
| State | game, progress, keys |
| Views | app, stage, skippers, chalk, jobs, coach, tray, slate, pencil, fortune, envelope, sending, hopscotch, tools, album, maker, help |

A homemade circle's link holds only its jobs and a seed. So changing inventor.stet's fillers or its list of rhymes, or those rhymes' words in rhyme.stet, changes the circle that an old link opens, and a test in homemade.tests pins one such circle. A chant's link adds its words, as a JSON list in base64, and link.tests pins one of those. It stops working if its circle's letters or jobs are changed.

The page uses Stet's look, icons, sortable, tabs, dialog, toasts, tooltips and shortcuts. It leaves out extra/undo, since Take back removes the chant's last word and needs no history. It leaves out the combobox too, since the field for a word takes any word and offers no list.
