<style>
  body { font: 12pt/1.5 Georgia, "Times New Roman", serif; max-width: 38em; margin: 0 auto; padding: 1em; }
  header { text-align: center; padding: 5em 0; break-after: page; }
  h1 { font-size: 2.4em; line-height: 1.2; font-weight: normal; }
  h2 { margin-top: 2em; border-bottom: 1px solid; font-weight: normal; font-variant: small-caps; break-after: avoid; }
  a { color: inherit; }
  ul { list-style: none; margin: 0; padding: 0; }
  li { padding-left: 2em; text-indent: -2em; }
  .entry, .partner, figure { margin: 0.8em 0 0.8em 3.5em; }
  .entry { margin-top: 1.6em; text-indent: -3.5em; }
  .entry b { display: inline-block; min-width: 3.5em; text-indent: 0; }
  figure { break-inside: avoid; }
  figcaption { font-style: italic; }
  pre { margin: 0.4em 0; font-size: 9.5pt; line-height: 1.2; white-space: pre-wrap; }
</style>
