# Reviews

## 2027-01-09, at ead26bd

I read the code, and played the built site in Chromium by mouse, touch and keyboard, mostly at 1280 by 900 and 390 by 800. I tried writing, rewriting and dragging, words such as "constructor", using up an 18-letter circle, sending from the fortune and the book, cut, padded and forged links, Back and Forward round a sent chant, two tabs, and storage that's full or blocked. In throwaway tests, the maker made all of 4,470 circles for real jobs that fit, and none of 1,722 hints took back a word that could have been finished. I counted the beats that reached Web Audio, but didn't listen to them or use a real phone.

### Bugs

**1. Just listening in an older tab erases the newer unfinished chant, and its goal.**

- Input: in tab A, open `?circle=1`, write "Granny", and wait for the count. In tab B of the same browser, open `?circle=1`, add "is very speedy", wait, choose Mystery job, and close the tab. In A, press Sing it, and then reload.
- Right answer: "Granny is very speedy", with the mystery job as the goal, which is what comes back if Sing it isn't pressed. README.md says that when two tabs work on a circle the later change is kept, and A changed nothing. The owner's rules say that an unfinished chant comes back whole, and that the goal changes only when a job is chosen or spelled.
- What it did: the chant is "Granny" and the goal is PILOT. The three words are gone for good, with no warning.

A friend's link makes this easy to meet, since it opens a second copy of the page. I saw the same loss in two more ways:

- In one tab: in circle 12, pick "a shiny". Go to a sent link for circle 12, put it away, and pick "satellite whizzed into the". The browser's Back button shows just "a shiny", and Sing it then saves that over the six words.
- With no press in the older tab: in A, quickly pick "a shiny satellite whizzed into the silver twinkling" in circle 12. While it's counting, open that circle in B, press Rub out and pick "sprite". When A has finished, reload B. It has A's eight words, and not "sprite".

**2. A small one: some homemade jobs get the wrong article.** At `?circle=urologist-heiress-1`, follow the hints for each job. The fortunes should say "a UROLOGIST" and "an HEIRESS". They say "You'll be an UROLOGIST!" and "You'll be a HEIRESS!".

### For the owner to decide

I saw each of these. They may be deliberate, but could hurt a player.

- **A rewrite can throw away typed words, with no way back.** In circle 1, write "Sophie wills always dazzle every single crowd", and rewrite "wills" as "will". POET wins, and "every single crowd" is gone. README.md allows it, but the owner agreed to that rule when every word went back to the tray.
- **Singing from the book changes the goal.** Win PILOT, choose Mystery job, and sing PILOT from the book. The goal is now PILOT, even after a reload, and the clue is gone. Does hearing an old chant count as spelling a job?
- **A link that's cut before the end of the word "chant" gets no message,** though README.md says that one that's cut short does. `?circle=1&chan` opens as usual. A link to `dragon-wizard-42` that's cut to `?circle=dragon-wizard-4` opens a different circle.
- **A reload during a count finishes it in silence.** Pick "magpie in your cherry", and reload at once. PILO falls with no beats, since the browser withholds the sound until a press. A sent chant waits for that press, and this doesn't.
- **With storage full, an unfinished chant is lost with no notice.** Write "Granny is", and reload. The page says that it can't save only once a job is spelled.
