# What Will I Be

A playground fortune that you get to rig. Letters stand in a chalk circle, and each word of a skipping chant counts round by its length and knocks one out. Pick words so that the fallen letters spell the job you want. The page synthesizes the singsong, the slap of the rope and the bells itself.

It's written in Stet, whose pages are experimental. It has been tried only in Chromium.

    stet run --watch                # serves the page, with Node 22.15 or later
    stet prove --thorough           # proves the claims
    stet test --thorough --scripts  # runs the tests, some of them in Chromium
    stet release                    # writes the site to site/dist, to serve from any folder

## How to play

- **Choose a job, and pick words** from the tray. The number beside a letter is how many steps it is from the arrow. A longer word goes round again.
- **Change your mind.** Take a word back, remove any word, or drag them into another order. The count starts again from the first change. If that spells a job partway through, the chant ends there, and the later words go back to the tray. Hint goes on from your own chant.
- **End on a rhyme** for a gold star: the last word has to rhyme with an earlier one. Words that count as rhymes share a color.
- **There are twelve circles,** each with two named jobs and a mystery job that has only a clue. Your chants are saved in this browser, in a book that can sing them again.
- **Make a circle** for any two or three jobs of 3 to 10 letters, and send its link to a friend. A circle holds up to 18 letters.

Backspace takes a word back, S sings or skips, H gives a hint, and M turns the sound off or on.

## The rules, and how they're checked

| Rule | Proved | Only tested |
|-|-|-|
| Counting skips letters that are out, and resumes just after the last one removed | A word's count starts at the first standing letter after the last that fell, or at the top. Each step goes to the next standing letter, the last one counted falls, and none falls twice (ring.stet) | Counting a chant's words one after another, reading off the fallen letters, and drawing them |
| Each tray word is used at most once | A chant never has a word twice, or one from outside its circle's tray, however it's edited (chant.stet, round.stet) | That the buttons and dragging make the edit that was meant |
| Every counted letter gets one audible beat | A chant's list of beats has exactly one for each of its letters, in order (beats.stet) | That the page plays each beat once, in rhythm, in tune and loudly enough. Skip passes over the remaining beats, and nothing new plays while the sound is off |
| Each circle has a known chant for at least two different jobs | No circle can exist without them, because this is checked each time one is made (puzzle.stet) | That the check counts properly, by comparing it with a separate way of counting. That the circle maker finds a circle for the jobs it accepts, and that every known chant rhymes |

It's also proved that writing a chant in the book never loses a job or a gold star that was there (book.stet). Saving the book, deciding what rhymes, and the hints are only tested.

## The code

It's all in site/src, where x.tests and x.css go with x.stet.

| | |
|-|-|
| Rules, with no vars or views | ring, chant, rhyme, puzzle, beats, round, hint, book |
| Circles | circles, careers, inventor, homemade |
| Sound | tune, synth, music, speaker |
| State | game, progress, keys |
| Views | app, stage, skippers, chalk, jobs, coach, tray, slate, fortune, hopscotch, tools, album, maker, help |

A homemade circle's link holds only its jobs and a seed. So changing the words in rhyme.stet or inventor.stet changes the circle that an old link opens, and a test in homemade.tests pins one such circle.

The page uses Stet's look, icons, sortable, tabs, dialog, toasts, tooltips and shortcuts. It leaves out extra/undo, since Take back removes the chant's last word and needs no history.
