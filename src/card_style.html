<style>
  body { font: 12pt/1.4 Georgia, serif; color: #222; max-width: 44em; margin: 2em auto; }
  article { border: 1px solid #999; border-radius: 6px; padding: 1em 2em; margin-bottom: 1em; }
  h1 { margin: 0.3em 0; }
  h2 { font-size: 0.9em; letter-spacing: 0.1em; text-transform: uppercase; border-bottom: 1px solid #ccc; }
  h3 { font-size: 1em; font-style: italic; margin-bottom: 0; }
  p, ul, ol { margin: 0.3em 0; }
  li { margin: 0.2em 0; break-inside: avoid; }
  h2, h3 { break-after: avoid; }
  small, footer { font: 8pt sans-serif; color: #666; }
  small { float: right; margin: 0.4em 0 0 1em; }
  footer { margin-top: 2em; }
  aside { font: 10pt/1.4 sans-serif; background: #fff8e1; padding: 0.5em 2em; margin-bottom: 2em; }
  @media print {
    body { margin: 0 auto; }
    aside { display: none; }
    article ~ article { break-before: page; }
  }
</style>
