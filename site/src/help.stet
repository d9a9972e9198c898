// The rules, as they're told to the player.
import widgets/dialog
import widgets/shortcuts
import ./keys { commands }

pub view Help(on.close) {
  <dialog.Dialog class="help" aria-label="How to play" on.close={on.close()}>
    <header>
      <h2>"How to rig the future"</h2>
      <button class="primary" on.click={on.close()}>"Got it"</button>
    </header>
    <p>
      "The letters that fall out of the circle spell what you'll be. But you get to write the chant."
    </p>
    <ol>
      <li>
        <b>"Pick a word. "</b>
        "It counts round from the arrow, one beat for each of its letters, and knocks out the letter where it stops."
      </li>
      <li>
        <b>"Carry on from the gap. "</b>
        "Letters that are out are skipped, and a long word keeps going round."
      </li>
      <li><b>"Spell a job, in order. "</b>"You can use each word only once in a chant."</li>
      <li>
        <b>"End on a rhyme. "</b>
        "If your last word rhymes with an earlier one, you get a gold star. Words that rhyme share a color, and fillers are white."
      </li>
      <li>
        <b>"Write your own words. "</b>
        "Type one in the box under your chant, or press any word of the chant to rewrite it. A word has up to 18 letters, and an apostrophe isn't counted. It rhymes only if it's a rhyme that the page knows."
      </li>
      <li>
        <b>"Earn a pencil mark. "</b>
        "That's what a job gets when you spell it with a word of your own. Ticks and gold stars are won with the tray's words alone."
      </li>
      <li>
        <b>"Send it to a friend. "</b>
        "Press Send on your fortune, or on a chant in your book, to copy a link that sings it to them. It's still your win, so it doesn't go in their book."
      </li>
    </ol>
    <shortcuts.Sheet class="wide-only" commands={commands}/>
  </dialog.Dialog>
}
