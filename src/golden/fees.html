<!doctype html>
<meta charset="utf-8">
<meta name="viewport" content="width=device-width, initial-scale=1">
<title>Fees &amp; &lt;dues&gt;</title>
<style>
  body { max-width: 64rem; margin: 2rem auto; padding: 0 1rem; font: 1rem/1.4 system-ui, sans-serif; color: #1c1c1c; background: #fff }
  section { margin-top: 3rem; break-inside: avoid }
  pre { width: fit-content; max-width: 100%; overflow-x: auto; padding: 0.75rem; border: 1px solid #777; line-height: 1.3 }
  table { width: 100%; border-collapse: collapse }
  th, td { padding: 0.25rem 0.5rem; border-bottom: 1px solid #ddd; text-align: left; vertical-align: top }
  td p { margin: 0 }
  code { white-space: pre-wrap; overflow-wrap: anywhere }
  /* Each kind of text differs by more than its color, so that a printed page tells them apart. */
  .input { text-decoration: underline dotted }
  .entered { font-weight: bold; text-decoration: underline; background: #fff0a8 }
  .carried { font-style: italic; text-decoration: underline; background: #dcebff }
  .flag, .damaged { color: #a40000; font-weight: bold }
</style>

<h1>Fees &amp; &lt;dues&gt;</h1>
<p>On each screen: protected text, <span class="input">the host's text in an input field</span>,
<span class="entered">entered on this form</span>,
<span class="carried">entered on an earlier form</span>.</p>
<section id="form-1">
<h2>Form 1, sent with ENTER at 1998-03-02T09:15:40Z</h2>
<pre>
 To <span class='entered'>A&amp;B</span><span class='input'>    </span>     Max 
</pre>
<table>
<thead><tr><th>Row, column</th><th>Label</th><th>Status</th><th>Displayed</th><th>Entered</th><th>Remarks</th></tr></thead>
<tbody>
<tr><td>1,2</td><td></td><td>displayed</td>
<td><code>To</code></td><td></td><td></td></tr>
<tr><td>1,5</td><td>To</td><td>entered</td>
<td><code></code></td><td><code class='entered'>A&amp;B</code></td><td></td></tr>
<tr><td>1,17</td><td></td><td>displayed</td>
<td><code>Max</code></td><td></td><td></td></tr>
</tbody>
</table>
</section>
<section id="form-2">
<h2>Form 2, sent with PF5 <span class='flag'>FLAGGED</span></h2>
<pre>
 To <span class='carried'>A&amp;B</span><span class='input'>    </span>     Max 
</pre>
<table>
<thead><tr><th>Row, column</th><th>Label</th><th>Status</th><th>Displayed</th><th>Entered</th><th>Remarks</th></tr></thead>
<tbody>
<tr><td>1,2</td><td></td><td>displayed</td>
<td><code>To</code></td><td></td><td></td></tr>
<tr><td>1,5</td><td>To</td><td>kept</td>
<td><code>A&amp;B</code></td><td></td><td><p>showed the clerk&#39;s entry from form 1</p></td></tr>
<tr><td>1,17</td><td></td><td>displayed</td>
<td><code>Max</code></td><td></td><td><p class='flag'>FLAG: <code>&lt;9&gt;</code> at 1,17: the reply wrote into this protected field, which was left as it was</p></td></tr>
</tbody>
</table><p class='flag'>FLAG: the reply had an irregular entry in a field that can&#39;t be shown</p>
</section>
<p>End of session: 2 forms, 1 flagged.</p>
