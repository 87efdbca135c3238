<svg xmlns="http://www.w3.org/2000/svg" width="182.4mm" height="244.8mm" viewBox="0 0 760 1020" font-family="Helvetica, Arial, sans-serif">
<title>Marking the class set</title>
<rect width="760" height="1020" fill="#ffffff"/>
<g class="header">
<g transform="translate(510 2)">
<g fill="none" stroke="#33261a" stroke-linejoin="round" stroke-linecap="round">
<path d="M2 30C30 8 62 8 58 26S30 34 46 22S78 40 98 36" stroke="#b9ab94" stroke-width="1.5" stroke-dasharray="2 5"/>
<g fill="#fdf1cf"><g transform="translate(191 22)">
<path d="M0 -14L12 -7V7L0 14L-12 7V-7Z" stroke="#c98f12" stroke-width="1.5"/></g>
<g transform="translate(203 43)">
<path d="M0 -14L12 -7V7L0 14L-12 7V-7Z" stroke="#c98f12" stroke-width="1.5"/></g>
</g>
<g fill="#f5b82e"><g transform="translate(179 43)">
<path d="M0 -14L12 -7V7L0 14L-12 7V-7Z" stroke="#c98f12" stroke-width="1.5"/></g>
<g transform="translate(215 22)">
<path d="M0 -14L12 -7V7L0 14L-12 7V-7Z" stroke="#c98f12" stroke-width="1.5"/></g>
</g>
<g transform="translate(126 38) rotate(-8)" stroke-width="1.5">
<ellipse cx="-7" cy="-17" rx="7" ry="12" transform="rotate(-25 -7 -17)" fill="#e3f2fb"/>
<ellipse cx="4" cy="-17" rx="6" ry="11" transform="rotate(15 4 -17)" fill="#e3f2fb"/>
<path d="M-18 -3L-25 0L-18 3Z" fill="#33261a"/>
<ellipse rx="19" ry="13" fill="#f5b82e"/>
<path d="M-9 -11Q-13 0 -9 11M1 -12.5Q-3 0 1 12.5" stroke-width="5" stroke-linecap="butt"/>
<path d="M12 -10Q14 -19 20 -19M15 -8Q19 -14 25 -13M10 4Q13 7 16 4"/>
<circle cx="12" cy="-3" r="1.3" fill="#33261a"/>
</g>
</g>
</g>
<text x="20" y="42" font-size="28" font-weight="bold" fill="#33261a" text-anchor="start">Marking the class set</text>
<text x="20" y="64" font-size="13" font-weight="normal" fill="#33261a" text-anchor="start">An answer is right if it has the same contests in the same rounds, on whichever side.</text>
<rect x="20" y="76" width="720" height="54" rx="5" fill="#fdf1cf" stroke="#f5b82e"/>
<text x="34" y="100" font-size="19" font-weight="bold" fill="#33261a" text-anchor="start">Each vote is written as its two sides, in parentheses.</text>
<text x="34" y="120" font-size="13" font-weight="normal" fill="#33261a" text-anchor="start">Sites go by their initials. In ((A B) C), the Attic meets the Barrel, and the winner meets the Chimney.</text>
</g>
<g transform="translate(20 139)">
<g class="heading">
<text x="0" y="15" font-size="15" font-weight="bold" fill="#33261a" text-anchor="start">The answers</text>
<text x="720" y="15" font-size="12" font-weight="normal" fill="#6f6150" text-anchor="end">The side with more sites goes first. If they have as many, the one with the earliest letter does.</text>
<rect x="0" y="21" width="720" height="1" rx="5" fill="#f5b82e" stroke="none"/>
</g>
</g>
<g transform="translate(20 167)">
<g class="pupils">
<g class="columns">
<text x="6" y="14" font-size="12" font-weight="bold" fill="#33261a" text-anchor="start">Name</text>
<text x="400" y="14" font-size="12" font-weight="bold" fill="#33261a" text-anchor="start">Puzzle</text>
<text x="460" y="14" font-size="12" font-weight="bold" fill="#33261a" text-anchor="start">Named site</text>
<text x="550" y="14" font-size="12" font-weight="bold" fill="#33261a" text-anchor="start">Answer</text>
</g>
<g class="pupil">
<rect x="0" y="20" width="720" height="20" rx="5" fill="#fdf1cf" stroke="none"/>
<text x="6" y="34" font-size="12" font-weight="normal" fill="#33261a" text-anchor="start">&quot;Smith, Ada&quot;</text>
<text x="400" y="34" font-size="12" font-weight="normal" fill="#33261a" text-anchor="start">7</text>
<text x="460" y="34" font-size="12" font-weight="normal" fill="#33261a" text-anchor="start">Chimney</text>
<text x="550" y="34" font-size="12" font-weight="normal" fill="#33261a" text-anchor="start">((A C) (B D))</text>
</g>
<g class="pupil">
<rect x="0" y="40" width="720" height="20" rx="5" fill="#ffffff" stroke="none"/>
<text x="6" y="53" font-size="9" font-weight="normal" fill="#33261a" text-anchor="start">ᙱᙱᙱᙱᙱᙱᙱᙱᙱᙱᙱᙱᙱᙱᙱᙱᙱᙱᙱᙱᙱᙱᙱᙱᙱᙱ </text>
<text x="400" y="54" font-size="12" font-weight="normal" fill="#33261a" text-anchor="start">8</text>
<text x="460" y="54" font-size="12" font-weight="normal" fill="#33261a" text-anchor="start">Attic</text>
<text x="550" y="54" font-size="12" font-weight="normal" fill="#33261a" text-anchor="start">((A B) (C D))</text>
</g>
</g>
</g>
<text x="380" y="1007" font-size="11" font-weight="normal" fill="#6f6150" text-anchor="middle">Class set · seed 7 · 4 sites · 3 groups</text>
</svg>
