<style>
  body { max-width: 64rem; margin: 2rem auto; padding: 0 1rem; font: 1rem/1.4 system-ui, sans-serif; color: #1c1c1c; background: #fff }
  section { margin-top: 3rem; break-inside: avoid }
  pre { width: fit-content; max-width: 100%; overflow-x: auto; padding: 0.75rem; border: 1px solid #777; line-height: 1.3 }
  table { width: 100%; border-collapse: collapse }
  th, td { padding: 0.25rem 0.5rem; border-bottom: 1px solid #ddd; text-align: left; vertical-align: top }
  td p { margin: 0 }
  code { white-space: pre-wrap; overflow-wrap: anywhere }
  /* Each kind of text differs by more than its color, so that a printed page tells them apart. */
  .input { text-decoration: underline dotted }
  .entered { font-weight: bold; text-decoration: underline; background: #fff0a8 }
  .carried { font-style: italic; text-decoration: underline; background: #dcebff }
  .flag, .damaged { color: #a40000; font-weight: bold }
</style>
