import icons { Icon }
import widgets/dialog
import widgets/shortcuts
import ./keys

pub view Help(on.close) {
  <dialog.Dialog class="help" aria-label="How to play" on.close={on.close()}>
    <header>
      <h2>"How to play"</h2>
      <button class="ghost icon" aria-label="Close" on.click={on.close()}>
        <Icon name={icons.x}/>
      </button>
    </header>
    <ul>
      <li>
        <strong>"Lead her nose, and the rest of her follows. "</strong>
        "Drag it, click a square, or use the arrow keys or W, A, S and D."
      </li>
      <li>
        <strong>"Fill every gap at once. "</strong>
        "Rows read across and columns read down. Any words that she knows will win."
      </li>
      <li>
        <strong>"She can’t back up or cross herself, "</strong>
        "so think about her way in. Undo and hints cost nothing."
      </li>
      <li>
        <strong>"Press Plan to draw her pose before she walks it. "</strong>
        "Choose any part of her, and click a square for it, or use the arrows and then Place or Enter. "
        "Steer to add more parts, and Switch ends to grow the other way. Undo rubs one out."
      </li>
      <li>
        <strong>"Once a plan spells every word, "</strong>
        "you’re told whether she can get there. If she can, hints lead to it. "
        "Press Plan again to walk it, and take her nose in at the flag on its tail end."
      </li>
      <li>
        <strong>"The plan’s letters stay in view while she walks. "</strong>
        "They’re gray and slanted, and only a reminder. It takes her own letters to complete a word."
      </li>
      <li>
        <strong>"Every yard can be won. "</strong>
        "Par is the fewest steps that will do it, and earns all three bones."
      </li>
    </ul>
    <shortcuts.Sheet class="wide-only" commands={keys.listed_keys}/>
  </dialog.Dialog>
}
