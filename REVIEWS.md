# Reviews

## 2027-01-09, at ead26bd

I read the code, and played the built site in Chromium by mouse, touch and keyboard, mostly at 1280 by 900 and 390 by 800. I tried writing, rewriting and dragging, words such as "constructor", using up an 18-letter circle, sending from the fortune and the book, cut, padded and forged links, Back and Forward round a sent chant, two tabs, and storage that's full or blocked. In throwaway tests, the maker made all of 4,470 circles for real jobs that fit, and none of 1,722 hints took back a word that could have been finished. I counted the beats that reached Web Audio, but didn't listen to them or use a real phone.

### Bugs

**1. Just listening in an older tab erases the newer unfinished chant, and its goal.**

- Input: in tab A, open `?circle=1`, write "Granny", and wait for the count. In tab B of the same browser, open `?circle=1`, add "is very speedy", wait, choose Mystery job, and close the tab. In A, press Sing it, and then reload.
- Right answer: "Granny is very speedy", with the mystery job as the goal, which is what comes back if Sing it isn't pressed. README.md says that when two tabs work on a circle the later change is kept, and A changed nothing. The owner's rules say that an unfinished chant comes back whole, and that the goal changes only when a job is chosen or spelled.
- What it did: the chant is "Granny" and the goal is PILOT. The three words are gone for good, with no warning.

A friend's link makes this easy to meet, since it opens a second copy of the page. I saw the same loss in two more ways:

- In one tab: in circle 12, pick "a shiny". Go to a sent link for circle 12, put it away, and pick "satellite whizzed into the". The browser's Back button shows just "a shiny", and Sing it then saves that over the six words.
- With no press in the older tab: in A, quickly pick "a shiny satellite whizzed into the silver twinkling" in circle 12. While it's counting, open that circle in B, press Rub out and pick "sprite". When A has finished, reload B. It has A's eight words, and not "sprite".

**2. A small one: some homemade jobs get the wrong article.** At `?circle=urologist-heiress-1`, follow the hints for each job. The fortunes should say "a UROLOGIST" and "an HEIRESS". They say "You'll be an UROLOGIST!" and "You'll be a HEIRESS!".

### For the owner to decide

I saw each of these. They may be deliberate, but could hurt a player.

- **A rewrite can throw away typed words, with no way back.** In circle 1, write "Sophie wills always dazzle every single crowd", and rewrite "wills" as "will". POET wins, and "every single crowd" is gone. README.md allows it, but the owner agreed to that rule when every word went back to the tray.
- **Singing from the book changes the goal.** Win PILOT, choose Mystery job, and sing PILOT from the book. The goal is now PILOT, even after a reload, and the clue is gone. Does hearing an old chant count as spelling a job?
- **A link that's cut before the end of the word "chant" gets no message,** though README.md says that one that's cut short does. `?circle=1&chan` opens as usual. A link to `dragon-wizard-42` that's cut to `?circle=dragon-wizard-4` opens a different circle.
- **A reload during a count finishes it in silence.** Pick "magpie in your cherry", and reload at once. PILO falls with no beats, since the browser withholds the sound until a press. A sent chant waits for that press, and this doesn't.
- **With storage full, an unfinished chant is lost with no notice.** Write "Granny is", and reload. The page says that it can't save only once a job is spelled.

## 2027-01-09, a second review, at cfa3b0a

I looked where the review above didn't. The code hasn't changed since, so its two bugs are still open.

I played the built site in Chromium for about 2,800 random moves by mouse, touch and keyboard, beside a model of my own. The words, letters, goal, book and address always agreed with it. I also tried double presses, interrupted drags, text from a composing keyboard, odd circle names, Back through several homemade circles, the book after Back, a frozen tab, a slowed processor, hints for awkward jobs, screens from 260 to 1366 wide, large text and high contrast. An early build's book and unfinished chant came through an update, and 32 of its links opened the same letters and tiles.

I found no wrong count and no panic. The two bugs below are small, and I saw both under Chromium's emulation. I didn't use a real phone, another browser or a screen reader, or listen to the sound.

### Bugs

**1. With large text on a narrow screen, Hint can't be reached by touch.**

- Input: set the browser's default font size to 24 pixels, and open `?circle=1` at 390 by 800.
- Right answer: all four buttons at the foot are in sight, or can be scrolled to. README.md allows for scrolling, but not for a missing button.
- What it did: it shows only Sing it, Take back and Rub out. Hint runs from 389 to 460 pixels across, and swiping the buttons or the page doesn't move it. With 20-pixel text at 360 wide, nearly half of it is cut off.

**2. In a light high-contrast theme, the numbers and the top buttons can hardly be seen.**

- Input: turn on forced colors with a light scheme, and open `?circle=1` at 1000 wide.
- Right answer: they're at least as easy to read as usual, since that's what the setting is for.
- What it did: the ground stays dark, and gains dense white speckles. The pictures for Make a circle, the book, the sound and How to play are black on it, and the gray numbers beside the letters are nearly lost in it. A dark high-contrast theme is fine.

### For the owner to decide

I saw each of these. They may be deliberate, but could hurt a player.

- **A homemade circle can't be found again on a later visit, unless it was won or its link was kept.** Make COOK and MAID, write "Granny likes", close the tab, and open the page afresh. The chant is still saved, but nothing on the page leads to it, and the same jobs make a different circle. README.md says "Come back later. Each circle keeps its goal and its unfinished chant."
- **Rub out erases typed words at one press, with no way back.** Write "Granny is very speedy", and press it. It's between Take back and Hint, under the thumb on a phone. The book asks before it rubs out the same chant.
- **Hint can send you back when you're one word from winning.** Win PILOT's gold star, rub out, and pick "greedy in your cherry". Hint says "Take back 1 word, and try another way", though "bee" wins. It's after a rhyme but doesn't say so, and the star is already won. README.md gives only a dead end as the reason for taking back more.
- **A book that can't be read starts again empty, with no notice.** I cut three characters off the saved `chant-book`. The next win began a new book. The old text is kept as `chant-book.unread`, which no player would find.
- **What's saved has plain names, which every folder of a site shares.** I put `["my essay"]` under `drafts`, as another page on the same site might. Just opening the game moved it to `drafts.unread`, and wrote its own there. README.md says that it can be served from any folder.
