// The frame round each part of the essay.

pub view Chapter(number: Int, title: Str, children: view()) {
  <section class="chapter" aria-label={title}>
    <h2><span class="numeral" aria-hidden="true">"{number}"</span>{title}</h2>
    children()
  </section>
}
