<!doctype html>
<html lang="en">
<head>
<meta charset="utf-8">
<title>Sheets: Rig the Order of Voting</title>
<style>
@page { margin: 0.5in }
body { margin: 0 }
svg { display: block; margin: 0 auto; break-inside: avoid }
svg + svg { break-before: page }
</style>
</head>
<body>
<svg xmlns="http://www.w3.org/2000/svg" width="182.4mm" height="251.5mm" viewBox="0 -28 760 1048" font-family="Helvetica, Arial, sans-serif">
<title>Rig the Order of Voting</title>
<rect width="760" height="1020" fill="#ffffff"/>
<g class="header">
<g transform="translate(510 2)">
<g fill="none" stroke="#33261a" stroke-linejoin="round" stroke-linecap="round">
<path d="M2 30C30 8 62 8 58 26S30 34 46 22S78 40 98 36" stroke="#b9ab94" stroke-width="1.5" stroke-dasharray="2 5"/>
<g fill="#fdf1cf"><g transform="translate(191 22)">
<path d="M0 -14L12 -7V7L0 14L-12 7V-7Z" stroke="#c98f12" stroke-width="1.5"/></g>
<g transform="translate(203 43)">
<path d="M0 -14L12 -7V7L0 14L-12 7V-7Z" stroke="#c98f12" stroke-width="1.5"/></g>
</g>
<g fill="#f5b82e"><g transform="translate(179 43)">
<path d="M0 -14L12 -7V7L0 14L-12 7V-7Z" stroke="#c98f12" stroke-width="1.5"/></g>
<g transform="translate(215 22)">
<path d="M0 -14L12 -7V7L0 14L-12 7V-7Z" stroke="#c98f12" stroke-width="1.5"/></g>
</g>
<g transform="translate(126 38) rotate(-8)" stroke-width="1.5">
<ellipse cx="-7" cy="-17" rx="7" ry="12" transform="rotate(-25 -7 -17)" fill="#e3f2fb"/>
<ellipse cx="4" cy="-17" rx="6" ry="11" transform="rotate(15 4 -17)" fill="#e3f2fb"/>
<path d="M-18 -3L-25 0L-18 3Z" fill="#33261a"/>
<ellipse rx="19" ry="13" fill="#f5b82e"/>
<path d="M-9 -11Q-13 0 -9 11M1 -12.5Q-3 0 1 12.5" stroke-width="5" stroke-linecap="butt"/>
<path d="M12 -10Q14 -19 20 -19M15 -8Q19 -14 25 -13M10 4Q13 7 16 4"/>
<circle cx="12" cy="-3" r="1.3" fill="#33261a"/>
</g>
</g>
</g>
<text x="20" y="42" font-size="28" font-weight="bold" fill="#33261a" text-anchor="start">Rig the Order of Voting</text>
<text x="20" y="64" font-size="13" font-weight="normal" fill="#33261a" text-anchor="start">33 scout bees will choose a nest, two sites at a time. You decide the order of the votes.</text>
<rect x="20" y="76" width="720" height="54" rx="5" fill="#fdf1cf" stroke="#f5b82e"/>
<text x="34" y="100" font-size="19" font-weight="bold" fill="#33261a" text-anchor="start">Make the Chimney win.</text>
<text x="34" y="120" font-size="13" font-weight="normal" fill="#33261a" text-anchor="start">No bee ranks it first, but exactly one bracket will do it. Swapping a vote&#39;s two sides changes nothing.</text>
</g>
<g transform="translate(20 197)">
<g class="heading">
<text x="0" y="15" font-size="15" font-weight="bold" fill="#33261a" text-anchor="start">1. Read the ballots</text>
<text x="720" y="15" font-size="12" font-weight="normal" fill="#6f6150" text-anchor="end">Offered two sites, every bee votes for the one that is higher on its group&#39;s ballot.</text>
<rect x="0" y="21" width="720" height="1" rx="5" fill="#f5b82e" stroke="none"/>
</g>
</g>
<g transform="translate(20 225)">
<g class="ballots">
<text x="0" y="66" font-size="12" font-weight="normal" fill="#6f6150" text-anchor="start">1st</text>
<text x="0" y="102" font-size="12" font-weight="normal" fill="#6f6150" text-anchor="start">2nd</text>
<text x="0" y="138" font-size="12" font-weight="normal" fill="#6f6150" text-anchor="start">3rd</text>
<text x="0" y="174" font-size="12" font-weight="normal" fill="#6f6150" text-anchor="start">4th</text>
<g class="ballot">
<rect x="31" y="0" width="226" height="191" rx="5" fill="#ffffff" stroke="#b9ab94"/>
<text x="144" y="17" font-size="12" font-weight="normal" fill="#6f6150" text-anchor="middle">Clover scouts</text>
<text x="144" y="37" font-size="17" font-weight="bold" fill="#33261a" text-anchor="middle">11 bees</text>
<g class="site">
<rect x="35" y="45" width="218" height="34" rx="5" fill="#f9d3cb" stroke="none"/>
<g transform="translate(100 52)">
<g fill="none" stroke="#33261a" stroke-linejoin="round" stroke-linecap="round">
<path d="M3.5 11V18.5H16.5V11L10 4Z" fill="#fff6e6"/>
<path d="M0.5 11.5L10 1.5L19.5 11.5L17.5 13L10 5.2L2.5 13Z" fill="#c8503c"/>
<circle cx="10" cy="12.5" r="2.4" fill="#33261a"/>
</g>
</g>
<text x="122" y="67" font-size="14" font-weight="normal" fill="#33261a" text-anchor="start">Attic</text>
</g>
<g class="site">
<rect x="35" y="81" width="218" height="34" rx="5" fill="#dcdde2" stroke="none"/>
<g transform="translate(100 88)">
<g fill="none" stroke="#33261a" stroke-linejoin="round" stroke-linecap="round">
<path d="M5 9H15V19H5Z" fill="#d0745a"/>
<path d="M3.5 6H16.5V9H3.5Z" fill="#8d8f99"/>
<path d="M5 12.3H15M5 15.6H15M10 9V12.3M8 12.3V15.6M12 15.6V19" stroke-width="0.7"/>
<path d="M7 6V2H13V6" fill="#d0745a"/>
</g>
</g>
<text x="122" y="103" font-size="14" font-weight="normal" fill="#33261a" text-anchor="start">Chimney</text>
</g>
<g class="site">
<rect x="35" y="117" width="218" height="34" rx="5" fill="#cde6f7" stroke="none"/>
<g transform="translate(100 124)">
<g fill="none" stroke="#33261a" stroke-linejoin="round" stroke-linecap="round">
<path d="M9 14H11V19.5H9Z" fill="#c08a4c"/>
<path d="M4 7H16V14H4Z" fill="#ffffff"/>
<path d="M2 7L10 1L18 7Z" fill="#4f8fc4"/>
<path d="M6.3 13.5V11A1.2 1.2 0 0 1 8.7 11V13.5ZM11.3 13.5V11A1.2 1.2 0 0 1 13.7 11V13.5Z" fill="#33261a"/>
</g>
</g>
<text x="122" y="139" font-size="14" font-weight="normal" fill="#33261a" text-anchor="start">Dovecote</text>
</g>
<g class="site">
<rect x="35" y="153" width="218" height="34" rx="5" fill="#ecd9bd" stroke="none"/>
<g transform="translate(100 160)">
<g fill="none" stroke="#33261a" stroke-linejoin="round" stroke-linecap="round">
<path d="M5 1.5H15Q19.5 10 15 18.5H5Q0.5 10 5 1.5Z" fill="#c08a4c"/>
<path d="M3.4 5.5H16.6M3.4 14.5H16.6" stroke-width="1.6"/>
<circle cx="10" cy="10" r="1.5" fill="#33261a"/>
</g>
</g>
<text x="122" y="175" font-size="14" font-weight="normal" fill="#33261a" text-anchor="start">Barrel</text>
</g>
</g>
<g class="ballot">
<rect x="262" y="0" width="226" height="191" rx="5" fill="#ffffff" stroke="#b9ab94"/>
<text x="375" y="17" font-size="12" font-weight="normal" fill="#6f6150" text-anchor="middle">Thistle scouts</text>
<text x="375" y="37" font-size="17" font-weight="bold" fill="#33261a" text-anchor="middle">12 bees</text>
<g class="site">
<rect x="266" y="45" width="218" height="34" rx="5" fill="#ecd9bd" stroke="none"/>
<g transform="translate(331 52)">
<g fill="none" stroke="#33261a" stroke-linejoin="round" stroke-linecap="round">
<path d="M5 1.5H15Q19.5 10 15 18.5H5Q0.5 10 5 1.5Z" fill="#c08a4c"/>
<path d="M3.4 5.5H16.6M3.4 14.5H16.6" stroke-width="1.6"/>
<circle cx="10" cy="10" r="1.5" fill="#33261a"/>
</g>
</g>
<text x="353" y="67" font-size="14" font-weight="normal" fill="#33261a" text-anchor="start">Barrel</text>
</g>
<g class="site">
<rect x="266" y="81" width="218" height="34" rx="5" fill="#dcdde2" stroke="none"/>
<g transform="translate(331 88)">
<g fill="none" stroke="#33261a" stroke-linejoin="round" stroke-linecap="round">
<path d="M5 9H15V19H5Z" fill="#d0745a"/>
<path d="M3.5 6H16.5V9H3.5Z" fill="#8d8f99"/>
<path d="M5 12.3H15M5 15.6H15M10 9V12.3M8 12.3V15.6M12 15.6V19" stroke-width="0.7"/>
<path d="M7 6V2H13V6" fill="#d0745a"/>
</g>
</g>
<text x="353" y="103" font-size="14" font-weight="normal" fill="#33261a" text-anchor="start">Chimney</text>
</g>
<g class="site">
<rect x="266" y="117" width="218" height="34" rx="5" fill="#f9d3cb" stroke="none"/>
<g transform="translate(331 124)">
<g fill="none" stroke="#33261a" stroke-linejoin="round" stroke-linecap="round">
<path d="M3.5 11V18.5H16.5V11L10 4Z" fill="#fff6e6"/>
<path d="M0.5 11.5L10 1.5L19.5 11.5L17.5 13L10 5.2L2.5 13Z" fill="#c8503c"/>
<circle cx="10" cy="12.5" r="2.4" fill="#33261a"/>
</g>
</g>
<text x="353" y="139" font-size="14" font-weight="normal" fill="#33261a" text-anchor="start">Attic</text>
</g>
<g class="site">
<rect x="266" y="153" width="218" height="34" rx="5" fill="#cde6f7" stroke="none"/>
<g transform="translate(331 160)">
<g fill="none" stroke="#33261a" stroke-linejoin="round" stroke-linecap="round">
<path d="M9 14H11V19.5H9Z" fill="#c08a4c"/>
<path d="M4 7H16V14H4Z" fill="#ffffff"/>
<path d="M2 7L10 1L18 7Z" fill="#4f8fc4"/>
<path d="M6.3 13.5V11A1.2 1.2 0 0 1 8.7 11V13.5ZM11.3 13.5V11A1.2 1.2 0 0 1 13.7 11V13.5Z" fill="#33261a"/>
</g>
</g>
<text x="353" y="175" font-size="14" font-weight="normal" fill="#33261a" text-anchor="start">Dovecote</text>
</g>
</g>
<g class="ballot">
<rect x="493" y="0" width="226" height="191" rx="5" fill="#ffffff" stroke="#b9ab94"/>
<text x="606" y="17" font-size="12" font-weight="normal" fill="#6f6150" text-anchor="middle">Poppy scouts</text>
<text x="606" y="37" font-size="17" font-weight="bold" fill="#33261a" text-anchor="middle">10 bees</text>
<g class="site">
<rect x="497" y="45" width="218" height="34" rx="5" fill="#cde6f7" stroke="none"/>
<g transform="translate(562 52)">
<g fill="none" stroke="#33261a" stroke-linejoin="round" stroke-linecap="round">
<path d="M9 14H11V19.5H9Z" fill="#c08a4c"/>
<path d="M4 7H16V14H4Z" fill="#ffffff"/>
<path d="M2 7L10 1L18 7Z" fill="#4f8fc4"/>
<path d="M6.3 13.5V11A1.2 1.2 0 0 1 8.7 11V13.5ZM11.3 13.5V11A1.2 1.2 0 0 1 13.7 11V13.5Z" fill="#33261a"/>
</g>
</g>
<text x="584" y="67" font-size="14" font-weight="normal" fill="#33261a" text-anchor="start">Dovecote</text>
</g>
<g class="site">
<rect x="497" y="81" width="218" height="34" rx="5" fill="#ecd9bd" stroke="none"/>
<g transform="translate(562 88)">
<g fill="none" stroke="#33261a" stroke-linejoin="round" stroke-linecap="round">
<path d="M5 1.5H15Q19.5 10 15 18.5H5Q0.5 10 5 1.5Z" fill="#c08a4c"/>
<path d="M3.4 5.5H16.6M3.4 14.5H16.6" stroke-width="1.6"/>
<circle cx="10" cy="10" r="1.5" fill="#33261a"/>
</g>
</g>
<text x="584" y="103" font-size="14" font-weight="normal" fill="#33261a" text-anchor="start">Barrel</text>
</g>
<g class="site">
<rect x="497" y="117" width="218" height="34" rx="5" fill="#dcdde2" stroke="none"/>
<g transform="translate(562 124)">
<g fill="none" stroke="#33261a" stroke-linejoin="round" stroke-linecap="round">
<path d="M5 9H15V19H5Z" fill="#d0745a"/>
<path d="M3.5 6H16.5V9H3.5Z" fill="#8d8f99"/>
<path d="M5 12.3H15M5 15.6H15M10 9V12.3M8 12.3V15.6M12 15.6V19" stroke-width="0.7"/>
<path d="M7 6V2H13V6" fill="#d0745a"/>
</g>
</g>
<text x="584" y="139" font-size="14" font-weight="normal" fill="#33261a" text-anchor="start">Chimney</text>
</g>
<g class="site">
<rect x="497" y="153" width="218" height="34" rx="5" fill="#f9d3cb" stroke="none"/>
<g transform="translate(562 160)">
<g fill="none" stroke="#33261a" stroke-linejoin="round" stroke-linecap="round">
<path d="M3.5 11V18.5H16.5V11L10 4Z" fill="#fff6e6"/>
<path d="M0.5 11.5L10 1.5L19.5 11.5L17.5 13L10 5.2L2.5 13Z" fill="#c8503c"/>
<circle cx="10" cy="12.5" r="2.4" fill="#33261a"/>
</g>
</g>
<text x="584" y="175" font-size="14" font-weight="normal" fill="#33261a" text-anchor="start">Attic</text>
</g>
</g>
</g>
</g>
<g transform="translate(20 481)">
<g class="heading">
<text x="0" y="15" font-size="15" font-weight="bold" fill="#33261a" text-anchor="start">2. Count the pairings you need</text>
<text x="720" y="15" font-size="12" font-weight="normal" fill="#6f6150" text-anchor="end">Votes for the row&#39;s site, then the column&#39;s. One pairing is done for you.</text>
<rect x="0" y="21" width="720" height="1" rx="5" fill="#f5b82e" stroke="none"/>
</g>
</g>
<g transform="translate(20 509)">
<g class="tallies">
<g class="columns">
<g class="site">
<rect x="106" y="2" width="152" height="29" rx="5" fill="#f9d3cb" stroke="none"/>
<g transform="translate(164 6)">
<g fill="none" stroke="#33261a" stroke-linejoin="round" stroke-linecap="round">
<path d="M3.5 11V18.5H16.5V11L10 4Z" fill="#fff6e6"/>
<path d="M0.5 11.5L10 1.5L19.5 11.5L17.5 13L10 5.2L2.5 13Z" fill="#c8503c"/>
<circle cx="10" cy="12.5" r="2.4" fill="#33261a"/>
</g>
</g>
<text x="186" y="21" font-size="14" font-weight="bold" fill="#33261a" text-anchor="start">A</text>
</g>
<g class="site">
<rect x="260" y="2" width="152" height="29" rx="5" fill="#ecd9bd" stroke="none"/>
<g transform="translate(318 6)">
<g fill="none" stroke="#33261a" stroke-linejoin="round" stroke-linecap="round">
<path d="M5 1.5H15Q19.5 10 15 18.5H5Q0.5 10 5 1.5Z" fill="#c08a4c"/>
<path d="M3.4 5.5H16.6M3.4 14.5H16.6" stroke-width="1.6"/>
<circle cx="10" cy="10" r="1.5" fill="#33261a"/>
</g>
</g>
<text x="340" y="21" font-size="14" font-weight="bold" fill="#33261a" text-anchor="start">B</text>
</g>
<g class="site">
<rect x="414" y="2" width="152" height="29" rx="5" fill="#dcdde2" stroke="none"/>
<g transform="translate(472 6)">
<g fill="none" stroke="#33261a" stroke-linejoin="round" stroke-linecap="round">
<path d="M5 9H15V19H5Z" fill="#d0745a"/>
<path d="M3.5 6H16.5V9H3.5Z" fill="#8d8f99"/>
<path d="M5 12.3H15M5 15.6H15M10 9V12.3M8 12.3V15.6M12 15.6V19" stroke-width="0.7"/>
<path d="M7 6V2H13V6" fill="#d0745a"/>
</g>
</g>
<text x="494" y="21" font-size="14" font-weight="bold" fill="#33261a" text-anchor="start">C</text>
</g>
<g class="site">
<rect x="568" y="2" width="152" height="29" rx="5" fill="#cde6f7" stroke="none"/>
<g transform="translate(626 6)">
<g fill="none" stroke="#33261a" stroke-linejoin="round" stroke-linecap="round">
<path d="M9 14H11V19.5H9Z" fill="#c08a4c"/>
<path d="M4 7H16V14H4Z" fill="#ffffff"/>
<path d="M2 7L10 1L18 7Z" fill="#4f8fc4"/>
<path d="M6.3 13.5V11A1.2 1.2 0 0 1 8.7 11V13.5ZM11.3 13.5V11A1.2 1.2 0 0 1 13.7 11V13.5Z" fill="#33261a"/>
</g>
</g>
<text x="648" y="21" font-size="14" font-weight="bold" fill="#33261a" text-anchor="start">D</text>
</g>
</g>
<g class="row">
<g class="site">
<rect x="0" y="33" width="104" height="32" rx="5" fill="#f9d3cb" stroke="none"/>
<g transform="translate(8 39)">
<g fill="none" stroke="#33261a" stroke-linejoin="round" stroke-linecap="round">
<path d="M3.5 11V18.5H16.5V11L10 4Z" fill="#fff6e6"/>
<path d="M0.5 11.5L10 1.5L19.5 11.5L17.5 13L10 5.2L2.5 13Z" fill="#c8503c"/>
<circle cx="10" cy="12.5" r="2.4" fill="#33261a"/>
</g>
</g>
<text x="30" y="54" font-size="14" font-weight="normal" fill="#33261a" text-anchor="start">Attic</text>
</g>
<rect x="106" y="33" width="152" height="32" rx="5" fill="#b9ab94" stroke="none"/>
<g class="tally">
<rect x="260" y="33" width="152" height="32" rx="5" fill="#ffffff" stroke="#b9ab94"/>
<text x="336" y="53" font-size="13" font-weight="normal" fill="#6f6150" text-anchor="middle">11–22</text>
</g>
<rect x="414" y="33" width="152" height="32" rx="5" fill="#ffffff" stroke="#b9ab94"/>
<rect x="568" y="33" width="152" height="32" rx="5" fill="#ffffff" stroke="#b9ab94"/>
</g>
<g class="row">
<g class="site">
<rect x="0" y="67" width="104" height="32" rx="5" fill="#ecd9bd" stroke="none"/>
<g transform="translate(8 73)">
<g fill="none" stroke="#33261a" stroke-linejoin="round" stroke-linecap="round">
<path d="M5 1.5H15Q19.5 10 15 18.5H5Q0.5 10 5 1.5Z" fill="#c08a4c"/>
<path d="M3.4 5.5H16.6M3.4 14.5H16.6" stroke-width="1.6"/>
<circle cx="10" cy="10" r="1.5" fill="#33261a"/>
</g>
</g>
<text x="30" y="88" font-size="14" font-weight="normal" fill="#33261a" text-anchor="start">Barrel</text>
</g>
<g class="tally">
<rect x="106" y="67" width="152" height="32" rx="5" fill="#fdf1cf" stroke="#b9ab94"/>
<text x="182" y="87" font-size="13" font-weight="bold" fill="#33261a" text-anchor="middle">22–11</text>
</g>
<rect x="260" y="67" width="152" height="32" rx="5" fill="#b9ab94" stroke="none"/>
<rect x="414" y="67" width="152" height="32" rx="5" fill="#ffffff" stroke="#b9ab94"/>
<rect x="568" y="67" width="152" height="32" rx="5" fill="#ffffff" stroke="#b9ab94"/>
</g>
<g class="row">
<g class="site">
<rect x="0" y="101" width="104" height="32" rx="5" fill="#dcdde2" stroke="none"/>
<g transform="translate(8 107)">
<g fill="none" stroke="#33261a" stroke-linejoin="round" stroke-linecap="round">
<path d="M5 9H15V19H5Z" fill="#d0745a"/>
<path d="M3.5 6H16.5V9H3.5Z" fill="#8d8f99"/>
<path d="M5 12.3H15M5 15.6H15M10 9V12.3M8 12.3V15.6M12 15.6V19" stroke-width="0.7"/>
<path d="M7 6V2H13V6" fill="#d0745a"/>
</g>
</g>
<text x="30" y="122" font-size="14" font-weight="normal" fill="#33261a" text-anchor="start">Chimney</text>
</g>
<rect x="106" y="101" width="152" height="32" rx="5" fill="#ffffff" stroke="#b9ab94"/>
<rect x="260" y="101" width="152" height="32" rx="5" fill="#ffffff" stroke="#b9ab94"/>
<rect x="414" y="101" width="152" height="32" rx="5" fill="#b9ab94" stroke="none"/>
<rect x="568" y="101" width="152" height="32" rx="5" fill="#ffffff" stroke="#b9ab94"/>
</g>
<g class="row">
<g class="site">
<rect x="0" y="135" width="104" height="32" rx="5" fill="#cde6f7" stroke="none"/>
<g transform="translate(8 141)">
<g fill="none" stroke="#33261a" stroke-linejoin="round" stroke-linecap="round">
<path d="M9 14H11V19.5H9Z" fill="#c08a4c"/>
<path d="M4 7H16V14H4Z" fill="#ffffff"/>
<path d="M2 7L10 1L18 7Z" fill="#4f8fc4"/>
<path d="M6.3 13.5V11A1.2 1.2 0 0 1 8.7 11V13.5ZM11.3 13.5V11A1.2 1.2 0 0 1 13.7 11V13.5Z" fill="#33261a"/>
</g>
</g>
<text x="30" y="156" font-size="14" font-weight="normal" fill="#33261a" text-anchor="start">Dovecote</text>
</g>
<rect x="106" y="135" width="152" height="32" rx="5" fill="#ffffff" stroke="#b9ab94"/>
<rect x="260" y="135" width="152" height="32" rx="5" fill="#ffffff" stroke="#b9ab94"/>
<rect x="414" y="135" width="152" height="32" rx="5" fill="#ffffff" stroke="#b9ab94"/>
<rect x="568" y="135" width="152" height="32" rx="5" fill="#b9ab94" stroke="none"/>
</g>
</g>
</g>
<g transform="translate(20 743)">
<g class="heading">
<text x="0" y="15" font-size="15" font-weight="bold" fill="#33261a" text-anchor="start">3. Fill the bracket</text>
<text x="720" y="15" font-size="12" font-weight="normal" fill="#6f6150" text-anchor="end">Write a different site in each shaded box. The winner of each vote moves down.</text>
<rect x="0" y="21" width="720" height="1" rx="5" fill="#f5b82e" stroke="none"/>
</g>
</g>
<g transform="translate(20 771)">
<g class="bracket">
<polyline points="90,30 90,51 180,51 180,62" fill="none" stroke="#6f6150" stroke-width="1" stroke-linejoin="round"/>
<g class="seat">
<rect x="25" y="0" width="130" height="30" rx="5" fill="#fdf1cf" stroke="#33261a"/>
</g>
<polyline points="270,30 270,51 180,51 180,62" fill="none" stroke="#6f6150" stroke-width="1" stroke-linejoin="round"/>
<g class="seat">
<rect x="205" y="0" width="130" height="30" rx="5" fill="#fdf1cf" stroke="#33261a"/>
</g>
<polyline points="450,30 450,51 540,51 540,62" fill="none" stroke="#6f6150" stroke-width="1" stroke-linejoin="round"/>
<g class="seat">
<rect x="385" y="0" width="130" height="30" rx="5" fill="#fdf1cf" stroke="#33261a"/>
</g>
<polyline points="630,30 630,51 540,51 540,62" fill="none" stroke="#6f6150" stroke-width="1" stroke-linejoin="round"/>
<g class="seat">
<rect x="565" y="0" width="130" height="30" rx="5" fill="#fdf1cf" stroke="#33261a"/>
</g>
<polyline points="180,92 180,113 360,113 360,124" fill="none" stroke="#6f6150" stroke-width="1" stroke-linejoin="round"/>
<g class="winner">
<g stroke-dasharray="4 3">
<rect x="115" y="62" width="130" height="30" rx="5" fill="#ffffff" stroke="#6f6150"/>
</g>
</g>
<polyline points="540,92 540,113 360,113 360,124" fill="none" stroke="#6f6150" stroke-width="1" stroke-linejoin="round"/>
<g class="winner">
<g stroke-dasharray="4 3">
<rect x="475" y="62" width="130" height="30" rx="5" fill="#ffffff" stroke="#6f6150"/>
</g>
</g>
<g class="champion">
<rect x="291" y="120" width="138" height="38" rx="5" fill="#f5b82e" stroke="#33261a"/>
<g class="site">
<rect x="295" y="124" width="130" height="30" rx="5" fill="#dcdde2" stroke="none"/>
<g transform="translate(316 129)">
<g fill="none" stroke="#33261a" stroke-linejoin="round" stroke-linecap="round">
<path d="M5 9H15V19H5Z" fill="#d0745a"/>
<path d="M3.5 6H16.5V9H3.5Z" fill="#8d8f99"/>
<path d="M5 12.3H15M5 15.6H15M10 9V12.3M8 12.3V15.6M12 15.6V19" stroke-width="0.7"/>
<path d="M7 6V2H13V6" fill="#d0745a"/>
</g>
</g>
<text x="338" y="144" font-size="14" font-weight="normal" fill="#33261a" text-anchor="start">Chimney</text>
</g>
<text x="439" y="143" font-size="13" font-weight="bold" fill="#33261a" text-anchor="start">The new nest!</text>
</g>
</g>
</g>
<text x="380" y="1007" font-size="11" font-weight="normal" fill="#6f6150" text-anchor="middle">Puzzle 7 · 4 sites · 3 groups</text>
<text x="20" y="-6" font-size="18" font-weight="normal" fill="#33261a" text-anchor="start">&quot;Smith, Ada&quot;</text>
</svg>
<svg xmlns="http://www.w3.org/2000/svg" width="182.4mm" height="251.5mm" viewBox="0 -28 760 1048" font-family="Helvetica, Arial, sans-serif">
<title>Rig the Order of Voting</title>
<rect width="760" height="1020" fill="#ffffff"/>
<g class="header">
<g transform="translate(510 2)">
<g fill="none" stroke="#33261a" stroke-linejoin="round" stroke-linecap="round">
<path d="M2 30C30 8 62 8 58 26S30 34 46 22S78 40 98 36" stroke="#b9ab94" stroke-width="1.5" stroke-dasharray="2 5"/>
<g fill="#fdf1cf"><g transform="translate(191 22)">
<path d="M0 -14L12 -7V7L0 14L-12 7V-7Z" stroke="#c98f12" stroke-width="1.5"/></g>
<g transform="translate(203 43)">
<path d="M0 -14L12 -7V7L0 14L-12 7V-7Z" stroke="#c98f12" stroke-width="1.5"/></g>
</g>
<g fill="#f5b82e"><g transform="translate(179 43)">
<path d="M0 -14L12 -7V7L0 14L-12 7V-7Z" stroke="#c98f12" stroke-width="1.5"/></g>
<g transform="translate(215 22)">
<path d="M0 -14L12 -7V7L0 14L-12 7V-7Z" stroke="#c98f12" stroke-width="1.5"/></g>
</g>
<g transform="translate(126 38) rotate(-8)" stroke-width="1.5">
<ellipse cx="-7" cy="-17" rx="7" ry="12" transform="rotate(-25 -7 -17)" fill="#e3f2fb"/>
<ellipse cx="4" cy="-17" rx="6" ry="11" transform="rotate(15 4 -17)" fill="#e3f2fb"/>
<path d="M-18 -3L-25 0L-18 3Z" fill="#33261a"/>
<ellipse rx="19" ry="13" fill="#f5b82e"/>
<path d="M-9 -11Q-13 0 -9 11M1 -12.5Q-3 0 1 12.5" stroke-width="5" stroke-linecap="butt"/>
<path d="M12 -10Q14 -19 20 -19M15 -8Q19 -14 25 -13M10 4Q13 7 16 4"/>
<circle cx="12" cy="-3" r="1.3" fill="#33261a"/>
</g>
</g>
</g>
<text x="20" y="42" font-size="28" font-weight="bold" fill="#33261a" text-anchor="start">Rig the Order of Voting</text>
<text x="20" y="64" font-size="13" font-weight="normal" fill="#33261a" text-anchor="start">33 scout bees will choose a nest, two sites at a time. You decide the order of the votes.</text>
<rect x="20" y="76" width="720" height="54" rx="5" fill="#fdf1cf" stroke="#f5b82e"/>
<text x="34" y="100" font-size="19" font-weight="bold" fill="#33261a" text-anchor="start">Make the Attic win.</text>
<text x="34" y="120" font-size="13" font-weight="normal" fill="#33261a" text-anchor="start">No bee ranks it first, but exactly one bracket will do it. Swapping a vote&#39;s two sides changes nothing.</text>
</g>
<g transform="translate(20 197)">
<g class="heading">
<text x="0" y="15" font-size="15" font-weight="bold" fill="#33261a" text-anchor="start">1. Read the ballots</text>
<text x="720" y="15" font-size="12" font-weight="normal" fill="#6f6150" text-anchor="end">Offered two sites, every bee votes for the one that is higher on its group&#39;s ballot.</text>
<rect x="0" y="21" width="720" height="1" rx="5" fill="#f5b82e" stroke="none"/>
</g>
</g>
<g transform="translate(20 225)">
<g class="ballots">
<text x="0" y="66" font-size="12" font-weight="normal" fill="#6f6150" text-anchor="start">1st</text>
<text x="0" y="102" font-size="12" font-weight="normal" fill="#6f6150" text-anchor="start">2nd</text>
<text x="0" y="138" font-size="12" font-weight="normal" fill="#6f6150" text-anchor="start">3rd</text>
<text x="0" y="174" font-size="12" font-weight="normal" fill="#6f6150" text-anchor="start">4th</text>
<g class="ballot">
<rect x="31" y="0" width="226" height="191" rx="5" fill="#ffffff" stroke="#b9ab94"/>
<text x="144" y="17" font-size="12" font-weight="normal" fill="#6f6150" text-anchor="middle">Clover scouts</text>
<text x="144" y="37" font-size="17" font-weight="bold" fill="#33261a" text-anchor="middle">13 bees</text>
<g class="site">
<rect x="35" y="45" width="218" height="34" rx="5" fill="#ecd9bd" stroke="none"/>
<g transform="translate(100 52)">
<g fill="none" stroke="#33261a" stroke-linejoin="round" stroke-linecap="round">
<path d="M5 1.5H15Q19.5 10 15 18.5H5Q0.5 10 5 1.5Z" fill="#c08a4c"/>
<path d="M3.4 5.5H16.6M3.4 14.5H16.6" stroke-width="1.6"/>
<circle cx="10" cy="10" r="1.5" fill="#33261a"/>
</g>
</g>
<text x="122" y="67" font-size="14" font-weight="normal" fill="#33261a" text-anchor="start">Barrel</text>
</g>
<g class="site">
<rect x="35" y="81" width="218" height="34" rx="5" fill="#f9d3cb" stroke="none"/>
<g transform="translate(100 88)">
<g fill="none" stroke="#33261a" stroke-linejoin="round" stroke-linecap="round">
<path d="M3.5 11V18.5H16.5V11L10 4Z" fill="#fff6e6"/>
<path d="M0.5 11.5L10 1.5L19.5 11.5L17.5 13L10 5.2L2.5 13Z" fill="#c8503c"/>
<circle cx="10" cy="12.5" r="2.4" fill="#33261a"/>
</g>
</g>
<text x="122" y="103" font-size="14" font-weight="normal" fill="#33261a" text-anchor="start">Attic</text>
</g>
<g class="site">
<rect x="35" y="117" width="218" height="34" rx="5" fill="#cde6f7" stroke="none"/>
<g transform="translate(100 124)">
<g fill="none" stroke="#33261a" stroke-linejoin="round" stroke-linecap="round">
<path d="M9 14H11V19.5H9Z" fill="#c08a4c"/>
<path d="M4 7H16V14H4Z" fill="#ffffff"/>
<path d="M2 7L10 1L18 7Z" fill="#4f8fc4"/>
<path d="M6.3 13.5V11A1.2 1.2 0 0 1 8.7 11V13.5ZM11.3 13.5V11A1.2 1.2 0 0 1 13.7 11V13.5Z" fill="#33261a"/>
</g>
</g>
<text x="122" y="139" font-size="14" font-weight="normal" fill="#33261a" text-anchor="start">Dovecote</text>
</g>
<g class="site">
<rect x="35" y="153" width="218" height="34" rx="5" fill="#dcdde2" stroke="none"/>
<g transform="translate(100 160)">
<g fill="none" stroke="#33261a" stroke-linejoin="round" stroke-linecap="round">
<path d="M5 9H15V19H5Z" fill="#d0745a"/>
<path d="M3.5 6H16.5V9H3.5Z" fill="#8d8f99"/>
<path d="M5 12.3H15M5 15.6H15M10 9V12.3M8 12.3V15.6M12 15.6V19" stroke-width="0.7"/>
<path d="M7 6V2H13V6" fill="#d0745a"/>
</g>
</g>
<text x="122" y="175" font-size="14" font-weight="normal" fill="#33261a" text-anchor="start">Chimney</text>
</g>
</g>
<g class="ballot">
<rect x="262" y="0" width="226" height="191" rx="5" fill="#ffffff" stroke="#b9ab94"/>
<text x="375" y="17" font-size="12" font-weight="normal" fill="#6f6150" text-anchor="middle">Thistle scouts</text>
<text x="375" y="37" font-size="17" font-weight="bold" fill="#33261a" text-anchor="middle">14 bees</text>
<g class="site">
<rect x="266" y="45" width="218" height="34" rx="5" fill="#dcdde2" stroke="none"/>
<g transform="translate(331 52)">
<g fill="none" stroke="#33261a" stroke-linejoin="round" stroke-linecap="round">
<path d="M5 9H15V19H5Z" fill="#d0745a"/>
<path d="M3.5 6H16.5V9H3.5Z" fill="#8d8f99"/>
<path d="M5 12.3H15M5 15.6H15M10 9V12.3M8 12.3V15.6M12 15.6V19" stroke-width="0.7"/>
<path d="M7 6V2H13V6" fill="#d0745a"/>
</g>
</g>
<text x="353" y="67" font-size="14" font-weight="normal" fill="#33261a" text-anchor="start">Chimney</text>
</g>
<g class="site">
<rect x="266" y="81" width="218" height="34" rx="5" fill="#f9d3cb" stroke="none"/>
<g transform="translate(331 88)">
<g fill="none" stroke="#33261a" stroke-linejoin="round" stroke-linecap="round">
<path d="M3.5 11V18.5H16.5V11L10 4Z" fill="#fff6e6"/>
<path d="M0.5 11.5L10 1.5L19.5 11.5L17.5 13L10 5.2L2.5 13Z" fill="#c8503c"/>
<circle cx="10" cy="12.5" r="2.4" fill="#33261a"/>
</g>
</g>
<text x="353" y="103" font-size="14" font-weight="normal" fill="#33261a" text-anchor="start">Attic</text>
</g>
<g class="site">
<rect x="266" y="117" width="218" height="34" rx="5" fill="#cde6f7" stroke="none"/>
<g transform="translate(331 124)">
<g fill="none" stroke="#33261a" stroke-linejoin="round" stroke-linecap="round">
<path d="M9 14H11V19.5H9Z" fill="#c08a4c"/>
<path d="M4 7H16V14H4Z" fill="#ffffff"/>
<path d="M2 7L10 1L18 7Z" fill="#4f8fc4"/>
<path d="M6.3 13.5V11A1.2 1.2 0 0 1 8.7 11V13.5ZM11.3 13.5V11A1.2 1.2 0 0 1 13.7 11V13.5Z" fill="#33261a"/>
</g>
</g>
<text x="353" y="139" font-size="14" font-weight="normal" fill="#33261a" text-anchor="start">Dovecote</text>
</g>
<g class="site">
<rect x="266" y="153" width="218" height="34" rx="5" fill="#ecd9bd" stroke="none"/>
<g transform="translate(331 160)">
<g fill="none" stroke="#33261a" stroke-linejoin="round" stroke-linecap="round">
<path d="M5 1.5H15Q19.5 10 15 18.5H5Q0.5 10 5 1.5Z" fill="#c08a4c"/>
<path d="M3.4 5.5H16.6M3.4 14.5H16.6" stroke-width="1.6"/>
<circle cx="10" cy="10" r="1.5" fill="#33261a"/>
</g>
</g>
<text x="353" y="175" font-size="14" font-weight="normal" fill="#33261a" text-anchor="start">Barrel</text>
</g>
</g>
<g class="ballot">
<rect x="493" y="0" width="226" height="191" rx="5" fill="#ffffff" stroke="#b9ab94"/>
<text x="606" y="17" font-size="12" font-weight="normal" fill="#6f6150" text-anchor="middle">Poppy scouts</text>
<text x="606" y="37" font-size="17" font-weight="bold" fill="#33261a" text-anchor="middle">6 bees</text>
<g class="site">
<rect x="497" y="45" width="218" height="34" rx="5" fill="#cde6f7" stroke="none"/>
<g transform="translate(562 52)">
<g fill="none" stroke="#33261a" stroke-linejoin="round" stroke-linecap="round">
<path d="M9 14H11V19.5H9Z" fill="#c08a4c"/>
<path d="M4 7H16V14H4Z" fill="#ffffff"/>
<path d="M2 7L10 1L18 7Z" fill="#4f8fc4"/>
<path d="M6.3 13.5V11A1.2 1.2 0 0 1 8.7 11V13.5ZM11.3 13.5V11A1.2 1.2 0 0 1 13.7 11V13.5Z" fill="#33261a"/>
</g>
</g>
<text x="584" y="67" font-size="14" font-weight="normal" fill="#33261a" text-anchor="start">Dovecote</text>
</g>
<g class="site">
<rect x="497" y="81" width="218" height="34" rx="5" fill="#dcdde2" stroke="none"/>
<g transform="translate(562 88)">
<g fill="none" stroke="#33261a" stroke-linejoin="round" stroke-linecap="round">
<path d="M5 9H15V19H5Z" fill="#d0745a"/>
<path d="M3.5 6H16.5V9H3.5Z" fill="#8d8f99"/>
<path d="M5 12.3H15M5 15.6H15M10 9V12.3M8 12.3V15.6M12 15.6V19" stroke-width="0.7"/>
<path d="M7 6V2H13V6" fill="#d0745a"/>
</g>
</g>
<text x="584" y="103" font-size="14" font-weight="normal" fill="#33261a" text-anchor="start">Chimney</text>
</g>
<g class="site">
<rect x="497" y="117" width="218" height="34" rx="5" fill="#f9d3cb" stroke="none"/>
<g transform="translate(562 124)">
<g fill="none" stroke="#33261a" stroke-linejoin="round" stroke-linecap="round">
<path d="M3.5 11V18.5H16.5V11L10 4Z" fill="#fff6e6"/>
<path d="M0.5 11.5L10 1.5L19.5 11.5L17.5 13L10 5.2L2.5 13Z" fill="#c8503c"/>
<circle cx="10" cy="12.5" r="2.4" fill="#33261a"/>
</g>
</g>
<text x="584" y="139" font-size="14" font-weight="normal" fill="#33261a" text-anchor="start">Attic</text>
</g>
<g class="site">
<rect x="497" y="153" width="218" height="34" rx="5" fill="#ecd9bd" stroke="none"/>
<g transform="translate(562 160)">
<g fill="none" stroke="#33261a" stroke-linejoin="round" stroke-linecap="round">
<path d="M5 1.5H15Q19.5 10 15 18.5H5Q0.5 10 5 1.5Z" fill="#c08a4c"/>
<path d="M3.4 5.5H16.6M3.4 14.5H16.6" stroke-width="1.6"/>
<circle cx="10" cy="10" r="1.5" fill="#33261a"/>
</g>
</g>
<text x="584" y="175" font-size="14" font-weight="normal" fill="#33261a" text-anchor="start">Barrel</text>
</g>
</g>
</g>
</g>
<g transform="translate(20 481)">
<g class="heading">
<text x="0" y="15" font-size="15" font-weight="bold" fill="#33261a" text-anchor="start">2. Count the pairings you need</text>
<text x="720" y="15" font-size="12" font-weight="normal" fill="#6f6150" text-anchor="end">Votes for the row&#39;s site, then the column&#39;s. One pairing is done for you.</text>
<rect x="0" y="21" width="720" height="1" rx="5" fill="#f5b82e" stroke="none"/>
</g>
</g>
<g transform="translate(20 509)">
<g class="tallies">
<g class="columns">
<g class="site">
<rect x="106" y="2" width="152" height="29" rx="5" fill="#f9d3cb" stroke="none"/>
<g transform="translate(164 6)">
<g fill="none" stroke="#33261a" stroke-linejoin="round" stroke-linecap="round">
<path d="M3.5 11V18.5H16.5V11L10 4Z" fill="#fff6e6"/>
<path d="M0.5 11.5L10 1.5L19.5 11.5L17.5 13L10 5.2L2.5 13Z" fill="#c8503c"/>
<circle cx="10" cy="12.5" r="2.4" fill="#33261a"/>
</g>
</g>
<text x="186" y="21" font-size="14" font-weight="bold" fill="#33261a" text-anchor="start">A</text>
</g>
<g class="site">
<rect x="260" y="2" width="152" height="29" rx="5" fill="#ecd9bd" stroke="none"/>
<g transform="translate(318 6)">
<g fill="none" stroke="#33261a" stroke-linejoin="round" stroke-linecap="round">
<path d="M5 1.5H15Q19.5 10 15 18.5H5Q0.5 10 5 1.5Z" fill="#c08a4c"/>
<path d="M3.4 5.5H16.6M3.4 14.5H16.6" stroke-width="1.6"/>
<circle cx="10" cy="10" r="1.5" fill="#33261a"/>
</g>
</g>
<text x="340" y="21" font-size="14" font-weight="bold" fill="#33261a" text-anchor="start">B</text>
</g>
<g class="site">
<rect x="414" y="2" width="152" height="29" rx="5" fill="#dcdde2" stroke="none"/>
<g transform="translate(472 6)">
<g fill="none" stroke="#33261a" stroke-linejoin="round" stroke-linecap="round">
<path d="M5 9H15V19H5Z" fill="#d0745a"/>
<path d="M3.5 6H16.5V9H3.5Z" fill="#8d8f99"/>
<path d="M5 12.3H15M5 15.6H15M10 9V12.3M8 12.3V15.6M12 15.6V19" stroke-width="0.7"/>
<path d="M7 6V2H13V6" fill="#d0745a"/>
</g>
</g>
<text x="494" y="21" font-size="14" font-weight="bold" fill="#33261a" text-anchor="start">C</text>
</g>
<g class="site">
<rect x="568" y="2" width="152" height="29" rx="5" fill="#cde6f7" stroke="none"/>
<g transform="translate(626 6)">
<g fill="none" stroke="#33261a" stroke-linejoin="round" stroke-linecap="round">
<path d="M9 14H11V19.5H9Z" fill="#c08a4c"/>
<path d="M4 7H16V14H4Z" fill="#ffffff"/>
<path d="M2 7L10 1L18 7Z" fill="#4f8fc4"/>
<path d="M6.3 13.5V11A1.2 1.2 0 0 1 8.7 11V13.5ZM11.3 13.5V11A1.2 1.2 0 0 1 13.7 11V13.5Z" fill="#33261a"/>
</g>
</g>
<text x="648" y="21" font-size="14" font-weight="bold" fill="#33261a" text-anchor="start">D</text>
</g>
</g>
<g class="row">
<g class="site">
<rect x="0" y="33" width="104" height="32" rx="5" fill="#f9d3cb" stroke="none"/>
<g transform="translate(8 39)">
<g fill="none" stroke="#33261a" stroke-linejoin="round" stroke-linecap="round">
<path d="M3.5 11V18.5H16.5V11L10 4Z" fill="#fff6e6"/>
<path d="M0.5 11.5L10 1.5L19.5 11.5L17.5 13L10 5.2L2.5 13Z" fill="#c8503c"/>
<circle cx="10" cy="12.5" r="2.4" fill="#33261a"/>
</g>
</g>
<text x="30" y="54" font-size="14" font-weight="normal" fill="#33261a" text-anchor="start">Attic</text>
</g>
<rect x="106" y="33" width="152" height="32" rx="5" fill="#b9ab94" stroke="none"/>
<g class="tally">
<rect x="260" y="33" width="152" height="32" rx="5" fill="#fdf1cf" stroke="#b9ab94"/>
<text x="336" y="53" font-size="13" font-weight="bold" fill="#33261a" text-anchor="middle">20–13</text>
</g>
<rect x="414" y="33" width="152" height="32" rx="5" fill="#ffffff" stroke="#b9ab94"/>
<rect x="568" y="33" width="152" height="32" rx="5" fill="#ffffff" stroke="#b9ab94"/>
</g>
<g class="row">
<g class="site">
<rect x="0" y="67" width="104" height="32" rx="5" fill="#ecd9bd" stroke="none"/>
<g transform="translate(8 73)">
<g fill="none" stroke="#33261a" stroke-linejoin="round" stroke-linecap="round">
<path d="M5 1.5H15Q19.5 10 15 18.5H5Q0.5 10 5 1.5Z" fill="#c08a4c"/>
<path d="M3.4 5.5H16.6M3.4 14.5H16.6" stroke-width="1.6"/>
<circle cx="10" cy="10" r="1.5" fill="#33261a"/>
</g>
</g>
<text x="30" y="88" font-size="14" font-weight="normal" fill="#33261a" text-anchor="start">Barrel</text>
</g>
<g class="tally">
<rect x="106" y="67" width="152" height="32" rx="5" fill="#ffffff" stroke="#b9ab94"/>
<text x="182" y="87" font-size="13" font-weight="normal" fill="#6f6150" text-anchor="middle">13–20</text>
</g>
<rect x="260" y="67" width="152" height="32" rx="5" fill="#b9ab94" stroke="none"/>
<rect x="414" y="67" width="152" height="32" rx="5" fill="#ffffff" stroke="#b9ab94"/>
<rect x="568" y="67" width="152" height="32" rx="5" fill="#ffffff" stroke="#b9ab94"/>
</g>
<g class="row">
<g class="site">
<rect x="0" y="101" width="104" height="32" rx="5" fill="#dcdde2" stroke="none"/>
<g transform="translate(8 107)">
<g fill="none" stroke="#33261a" stroke-linejoin="round" stroke-linecap="round">
<path d="M5 9H15V19H5Z" fill="#d0745a"/>
<path d="M3.5 6H16.5V9H3.5Z" fill="#8d8f99"/>
<path d="M5 12.3H15M5 15.6H15M10 9V12.3M8 12.3V15.6M12 15.6V19" stroke-width="0.7"/>
<path d="M7 6V2H13V6" fill="#d0745a"/>
</g>
</g>
<text x="30" y="122" font-size="14" font-weight="normal" fill="#33261a" text-anchor="start">Chimney</text>
</g>
<rect x="106" y="101" width="152" height="32" rx="5" fill="#ffffff" stroke="#b9ab94"/>
<rect x="260" y="101" width="152" height="32" rx="5" fill="#ffffff" stroke="#b9ab94"/>
<rect x="414" y="101" width="152" height="32" rx="5" fill="#b9ab94" stroke="none"/>
<rect x="568" y="101" width="152" height="32" rx="5" fill="#ffffff" stroke="#b9ab94"/>
</g>
<g class="row">
<g class="site">
<rect x="0" y="135" width="104" height="32" rx="5" fill="#cde6f7" stroke="none"/>
<g transform="translate(8 141)">
<g fill="none" stroke="#33261a" stroke-linejoin="round" stroke-linecap="round">
<path d="M9 14H11V19.5H9Z" fill="#c08a4c"/>
<path d="M4 7H16V14H4Z" fill="#ffffff"/>
<path d="M2 7L10 1L18 7Z" fill="#4f8fc4"/>
<path d="M6.3 13.5V11A1.2 1.2 0 0 1 8.7 11V13.5ZM11.3 13.5V11A1.2 1.2 0 0 1 13.7 11V13.5Z" fill="#33261a"/>
</g>
</g>
<text x="30" y="156" font-size="14" font-weight="normal" fill="#33261a" text-anchor="start">Dovecote</text>
</g>
<rect x="106" y="135" width="152" height="32" rx="5" fill="#ffffff" stroke="#b9ab94"/>
<rect x="260" y="135" width="152" height="32" rx="5" fill="#ffffff" stroke="#b9ab94"/>
<rect x="414" y="135" width="152" height="32" rx="5" fill="#ffffff" stroke="#b9ab94"/>
<rect x="568" y="135" width="152" height="32" rx="5" fill="#b9ab94" stroke="none"/>
</g>
</g>
</g>
<g transform="translate(20 743)">
<g class="heading">
<text x="0" y="15" font-size="15" font-weight="bold" fill="#33261a" text-anchor="start">3. Fill the bracket</text>
<text x="720" y="15" font-size="12" font-weight="normal" fill="#6f6150" text-anchor="end">Write a different site in each shaded box. The winner of each vote moves down.</text>
<rect x="0" y="21" width="720" height="1" rx="5" fill="#f5b82e" stroke="none"/>
</g>
</g>
<g transform="translate(20 771)">
<g class="bracket">
<polyline points="90,30 90,51 180,51 180,62" fill="none" stroke="#6f6150" stroke-width="1" stroke-linejoin="round"/>
<g class="seat">
<rect x="25" y="0" width="130" height="30" rx="5" fill="#fdf1cf" stroke="#33261a"/>
</g>
<polyline points="270,30 270,51 180,51 180,62" fill="none" stroke="#6f6150" stroke-width="1" stroke-linejoin="round"/>
<g class="seat">
<rect x="205" y="0" width="130" height="30" rx="5" fill="#fdf1cf" stroke="#33261a"/>
</g>
<polyline points="450,30 450,51 540,51 540,62" fill="none" stroke="#6f6150" stroke-width="1" stroke-linejoin="round"/>
<g class="seat">
<rect x="385" y="0" width="130" height="30" rx="5" fill="#fdf1cf" stroke="#33261a"/>
</g>
<polyline points="630,30 630,51 540,51 540,62" fill="none" stroke="#6f6150" stroke-width="1" stroke-linejoin="round"/>
<g class="seat">
<rect x="565" y="0" width="130" height="30" rx="5" fill="#fdf1cf" stroke="#33261a"/>
</g>
<polyline points="180,92 180,113 360,113 360,124" fill="none" stroke="#6f6150" stroke-width="1" stroke-linejoin="round"/>
<g class="winner">
<g stroke-dasharray="4 3">
<rect x="115" y="62" width="130" height="30" rx="5" fill="#ffffff" stroke="#6f6150"/>
</g>
</g>
<polyline points="540,92 540,113 360,113 360,124" fill="none" stroke="#6f6150" stroke-width="1" stroke-linejoin="round"/>
<g class="winner">
<g stroke-dasharray="4 3">
<rect x="475" y="62" width="130" height="30" rx="5" fill="#ffffff" stroke="#6f6150"/>
</g>
</g>
<g class="champion">
<rect x="291" y="120" width="138" height="38" rx="5" fill="#f5b82e" stroke="#33261a"/>
<g class="site">
<rect x="295" y="124" width="130" height="30" rx="5" fill="#f9d3cb" stroke="none"/>
<g transform="translate(316 129)">
<g fill="none" stroke="#33261a" stroke-linejoin="round" stroke-linecap="round">
<path d="M3.5 11V18.5H16.5V11L10 4Z" fill="#fff6e6"/>
<path d="M0.5 11.5L10 1.5L19.5 11.5L17.5 13L10 5.2L2.5 13Z" fill="#c8503c"/>
<circle cx="10" cy="12.5" r="2.4" fill="#33261a"/>
</g>
</g>
<text x="338" y="144" font-size="14" font-weight="normal" fill="#33261a" text-anchor="start">Attic</text>
</g>
<text x="439" y="143" font-size="13" font-weight="bold" fill="#33261a" text-anchor="start">The new nest!</text>
</g>
</g>
</g>
<text x="380" y="1007" font-size="11" font-weight="normal" fill="#6f6150" text-anchor="middle">Puzzle 8 · 4 sites · 3 groups</text>
<text x="20" y="-6" font-size="17" font-weight="normal" fill="#33261a" text-anchor="start">ᙱᙱᙱᙱᙱᙱᙱᙱᙱᙱᙱᙱᙱᙱᙱᙱᙱᙱᙱᙱᙱᙱᙱᙱᙱᙱ </text>
</svg>
</body>
</html>
