import ../address

// Its children start afresh when the night changes, so nothing that's lifted, dragged or held down
// on one night can finish as a move on another. Put it around any control outside the notebook that
// makes a move. Those inside don't need it, since each night opens at "Your story", which has none.
pub view PerNight(children: view()) {
  <Keyed key={address.seed}>children()</Keyed>
}

// A key needs a tag, and this one adds no element.
view Keyed(children: view()) { children() }
