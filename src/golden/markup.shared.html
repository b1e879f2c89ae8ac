<!doctype html>
<html lang="en">
<meta charset="utf-8">
<meta name="viewport" content="width=device-width, initial-scale=1">
<title>Lee &amp; &lt;Roe&gt;</title>
<style>
  body { font: 12pt/1.5 Georgia, "Times New Roman", serif; max-width: 38em; margin: 0 auto; padding: 1em; }
  header { text-align: center; padding: 5em 0; break-after: page; }
  h1 { font-size: 2.4em; line-height: 1.2; font-weight: normal; }
  h2 { margin-top: 2em; border-bottom: 1px solid; font-weight: normal; font-variant: small-caps; break-after: avoid; }
  a { color: inherit; }
  ul { list-style: none; margin: 0; padding: 0; }
  li { padding-left: 2em; text-indent: -2em; }
  .entry, .partner, figure { margin: 0.8em 0 0.8em 3.5em; }
  .entry { margin-top: 1.6em; text-indent: -3.5em; }
  .entry b { display: inline-block; min-width: 3.5em; text-indent: 0; }
  figure { break-inside: avoid; }
  figcaption { font-style: italic; }
  pre { margin: 0.4em 0; font-size: 9.5pt; line-height: 1.2; white-space: pre-wrap; }
</style>

<header><h1>Lee &amp; &lt;Roe&gt;</h1>
<p>The descendants of Ann Lee</p>
<p>A book for Bo Lee</p>
<p>Edition for sharing</p>
</header>
<h2>How to read this book</h2>
<p>Each descendant has one number and one entry, a generation at a time. Someone who descends through two lines is numbered in the first, and the other refers you there. A date with &quot;about&quot;, &quot;before&quot;, &quot;after&quot; or &quot;between&quot; isn&#39;t known exactly. You are No. 2.</p>
<p>This edition leaves out the birth dates of anyone who may still be living.</p>
<h2>Your family tree</h2>
<figure><figcaption>Each branch leads to a parent:</figcaption><pre>2. Bo Lee
└─ 1. Ann Lee (b. 1930, d. 2000)</pre></figure>
<h2>The first generation</h2>
<p class='entry' id='n1'><b>1.</b>Ann Lee is your mother. She was born on 3 May 1930. She ran Lee &amp; Sons. Ann died on 2 May 2000, aged 69.</p>
<figure><figcaption>Child of Ann Lee:</figcaption><ul>
<li><a href='#n2'>2. Bo Lee</a></li>
</ul></figure>
<h2>The second generation</h2>
<p class='entry' id='n2'><b>2.</b>Bo Lee is you. He was born to Ann Lee (No. 1). He is stubborn, and lives in Bornéo.</p>
<h2>List of names</h2>
<p>The numbers are those of entries, and not of pages.</p>
<ul>
<li>Lee, Ann (b. 1930, d. 2000), your mother: No. <a href='#n1'>1</a></li>
<li>Lee, Bo, you: No. <a href='#n2'>2</a></li>
</ul>
</html>
