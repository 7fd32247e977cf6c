// The bar above the ocean, which says what's happening. Its children are the buttons.
pub view Prompt(title: Str, detail: Str, is_my_move: Bool = false, children: view()) {
  <div class="prompt" class.my-move={is_my_move} tabindex="-1">
    <div role="status">
      <h2>{title}</h2>
      <p class="muted">{detail}</p>
    </div>
    children()
  </div>
}
