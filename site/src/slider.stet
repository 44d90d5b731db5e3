// A slider for a mouse and the keyboard. A browser moves its knob as soon as a finger or a pen
// lands on it, even one that goes on to scroll. So touch screens have no sliders, and since a
// browser doesn't always report one, a slider that does show takes no notice of a touch.
pub view Slider(position: Int, on.slide: Int, ...input) {
  var is_touched = false

  <input
    type="range"
    ...
    value={position}
    on.pointerdown={@is_touched = event.touch or event.pen}
    on.keydown={@is_touched = false}
    on.input={if not @is_touched { on.slide(value) }}
  />
}
