// How to play, and what the thrust line means.
import icons { Icon }
import widgets/dialog
import ./crevasse
import ./crossing
import ./words

// `children` is the list of keys.
pub view Help(children: view(), on.close) {
  <dialog.Dialog class="help" aria-label="How to play" on.close={on.close()}>
    <header>
      <h2>"How to play"</h2>
      <button class="ghost icon" aria-label="Close" on.click={on.close()}>
        <Icon name={icons.x}/>
      </button>
    </header>
    <ol>
      <li>
        <b>"Land the arch. "</b>
        "Each wedge bends it down by its angle, or up if it’s flipped. The angles have to add up to "
        "the bend that the far ledge needs, and the arch has to end in the ring, within "
        "{words.distance(crevasse.reach)} of its middle. You needn’t use every wedge."
      </li>
      <li>
        <b>"Send the climbers. "</b>
        "The orange line is the path by which weight presses through the blocks. It’s drawn straight "
        "from joint to joint, and shifts up or down each joint as the climbers move. Every "
        "{words.distance(crossing.stride)} of their walk, it has to pass through every joint."
      </li>
      <li>
        <b>"Read the hinges. "</b>
        "If no line fits, the arch folds at four corners. It was too flat where a hinge is on top, "
        "and too sharp where one is underneath. The more snow there is to spare, the more stars you get."
      </li>
      <li>
        <b>"Choose who leads. "</b>
        "Where the heaviest walks matters, so an arch that falls may stand with somebody else in front. "
        "Swap leader sends the leader to the back of the rope, and the other two move up. The stars "
        "take the same snow whoever leads. Hints and nudges leave the leader alone, and Best arch "
        "brings back the one who earned it."
      </li>
      <li>
        <b>"Ask for a nudge. "</b>
        "Nudge says how many changes your own arch is from a crossing, or from another star, and marks "
        "a wedge. A change is flipping, moving, adding or taking out one wedge. Show me says the change "
        "and outlines it, and Do it makes it. The count follows whatever you do, until you close it or "
        "press Escape. It costs no stars."
      </li>
    </ol>
    <h3>"Keys"</h3>
    children()
    <p>
      "To move a card, go to its handle, press Space, use the arrow keys and press Space again."
    </p>
  </dialog.Dialog>
}
