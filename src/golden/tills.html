<!doctype html>
<meta charset="utf-8">
<meta name="viewport" content="width=device-width, initial-scale=1">
<title>Search results</title>
<style>
  body { max-width: 64rem; margin: 2rem auto; padding: 0 1rem; font: 1rem/1.4 system-ui, sans-serif; color: #1c1c1c; background: #fff }
  section { margin-top: 3rem; break-inside: avoid }
  pre { width: fit-content; max-width: 100%; overflow-x: auto; padding: 0.75rem; border: 1px solid #777; line-height: 1.3 }
  table { width: 100%; border-collapse: collapse }
  th, td { padding: 0.25rem 0.5rem; border-bottom: 1px solid #ddd; text-align: left; vertical-align: top }
  td p { margin: 0 }
  code { white-space: pre-wrap; overflow-wrap: anywhere }
  /* Each kind of text differs by more than its color, so that a printed page tells them apart. */
  .input { text-decoration: underline dotted }
  .entered { font-weight: bold; text-decoration: underline; background: #fff0a8 }
  .carried { font-style: italic; text-decoration: underline; background: #dcebff }
  .flag, .damaged { color: #a40000; font-weight: bold }
</style>

<h1>Search results</h1>
<p>On each screen: protected text, <span class="input">the host's text in an input field</span>,
<span class="entered">entered on this form</span>,
<span class="carried">entered on an earlier form</span>.</p>
<h1><code>Session &quot;in/b.session&quot; &quot;Till 2&quot;</code></h1>
<section id="file-2-form-1">
<h2>Form 1, sent with ENTER</h2>
<pre>
 Amount <span class='entered'>20.00</span><span class='input'>   </span>
</pre>
<table>
<thead><tr><th>Row, column</th><th>Label</th><th>Status</th><th>Displayed</th><th>Entered</th><th>Remarks</th></tr></thead>
<tbody>
<tr><td>1,2</td><td></td><td>displayed</td>
<td><code>Amount</code></td><td></td><td></td></tr>
<tr><td>1,9</td><td>Amount</td><td>entered</td>
<td><code></code></td><td><code class='entered'>20.00</code></td><td></td></tr>
</tbody>
</table>
</section>
<h1><code>Session &quot;in/c.session&quot; &quot;Till 3&quot;</code></h1>
<section id="file-3-form-1">
<h2>Form 1, sent with ENTER</h2>
<pre>
 Amount <span class='entered'>1,300.00</span>
</pre>
<table>
<thead><tr><th>Row, column</th><th>Label</th><th>Status</th><th>Displayed</th><th>Entered</th><th>Remarks</th></tr></thead>
<tbody>
<tr><td>1,2</td><td></td><td>displayed</td>
<td><code>Amount</code></td><td></td><td></td></tr>
<tr><td>1,9</td><td>Amount</td><td>entered</td>
<td><code></code></td><td><code class='entered'>1,300.00</code></td><td></td></tr>
</tbody>
</table>
</section>
<p class='damaged'>NOT FULLY SEARCHED &quot;in/a.session&quot;: not a session</p>
<p class='damaged'>NOT FULLY SEARCHED &quot;in/b.session&quot;: line 8: expected ENTER, CLEAR, PF1 to PF24 or PA1 to PA3</p>
<p class='damaged'>INCOMPLETE search: files 3, forms 2, matches 2.</p>
