// The part of the shelf that's for the books that players write.
import icons { Icon }

pub view PrivatePress(on.write) {
  <header>
    <h3 id="private-press-heading">"Private press"</h3>
    <button class="paper" on.click={on.write()}><Icon name={icons.feather}/>"Write a book"</button>
  </header>
}
