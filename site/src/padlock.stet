// A hut's codes, drawn as the padlocks that they open.
import ../../src/codes { Codes }

pub view Padlocks(shown: Codes) {
  <div class="padlocks">
    match shown {
      :hidden | :out_of_date => <Padlock digits="••••" aria-hidden="true"/>
      :one(digits) => <Padlock digits={digits} caption="Code"/>
      :both(old_digits, new_digits) => {
        <Padlock digits={old_digits} caption="Old code"/>
        <Padlock digits={new_digits} caption="New code" class="new"/>
      }
    }
  </div>
}

view Padlock(digits: Str, caption: Str = "", ...figure) {
  <figure class="padlock" ...>
    <div class="dials">
      for i, digit in digits.chars.list() key i { <span>"{digit}"</span> }
    </div>
    if not caption.is_empty() { <figcaption>{caption}</figcaption> }
  </figure>
}
