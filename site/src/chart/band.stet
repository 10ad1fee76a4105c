import ./frame { Frame }

// A box that covers the positions from `from` up to `to`.
pub view Band(frame: Frame, from: Int, to: Int, children: view(), ...div) {
  live place = frame.place(from, to)

  <div class="band" style.left="{@place.0}%" style.width="{@place.1}%" ...>children()</div>
}
