<svg xmlns='http://www.w3.org/2000/svg' width='1040' height='840' viewBox='0 0 1040 840'
  font-family='monospace' font-size='15' stroke-width='2' stroke-linecap='round' stroke-linejoin='round'>
<rect width='100%' height='100%' fill='#fff'/>
<text x='45' y='45' text-anchor='start' fill='#222' font-weight='bold'>Sheet 1 of 2: Distortion</text>
<path stroke='#1b6b34' d='M120 360l0 40'/>
<path stroke='#1b6b34' d='M300 220l0 100'/>
<path stroke='#1b6b34' d='M440 180l0 40'/>
<path stroke='#1b6b34' d='M440 220l0 60'/>
<path stroke='#1b6b34' d='M440 360l0 20'/>
<path stroke='#1b6b34' d='M620 220l0 60'/>
<path stroke='#1b6b34' d='M620 360l0 40'/>
<path stroke='#1b6b34' d='M740 220l0 60'/>
<path stroke='#1b6b34' d='M740 360l0 40'/>
<path stroke='#1b6b34' d='M740 400l0 40'/>
<path stroke='#1b6b34' d='M860 220l0 60'/>
<path stroke='#1b6b34' d='M860 360l0 40'/>
<path stroke='#1b6b34' d='M920 260l0 60'/>
<path stroke='#1b6b34' d='M300 220l20 0'/>
<path stroke='#1b6b34' d='M400 220l40 0'/>
<path stroke='#1b6b34' d='M440 220l60 0'/>
<path stroke='#1b6b34' d='M580 220l40 0'/>
<path stroke='#1b6b34' d='M620 220l120 0'/>
<path stroke='#1b6b34' d='M740 220l120 0'/>
<path stroke='#1b6b34' d='M920 260l40 0'/>
<path stroke='#1b6b34' d='M120 320l60 0'/>
<path stroke='#1b6b34' d='M260 320l40 0'/>
<path stroke='#1b6b34' d='M300 320l80 0'/>
<path stroke='#1b6b34' d='M880 320l40 0'/>
<path stroke='#1b6b34' d='M620 400l120 0'/>
<path stroke='#1b6b34' d='M740 400l120 0'/>
<g stroke='#8c1c13' transform='matrix(1 0 0 1 80 340)'><path fill='none' d='M40-20H4L-4-8-12-20M40 20H-22V8M-27-14h10v22h-10z'/></g>
<g stroke='#8c1c13' transform='matrix(1 0 0 1 220 320)'><path fill='none' d='M-40 0H-4M-4-11V11M4-11V11M4 0H40'/></g>
<g stroke='#8c1c13' transform='matrix(1 0 0 1 420 320)'><path fill='none' d='M-21 0a25 25 0 1 0 50 0a25 25 0 1 0-50 0M-40 0H-6M-6-14V14M-6-6L20-20V-40M-6 6L20 20V40'/><path fill='#8c1c13' d='M16 18L5 16 9 10z'/></g>
<g stroke='#8c1c13' transform='matrix(1 0 0 1 360 220)'><path fill='none' d='M-40 0H-24l4-8 8 16 8-16 8 16 8-16 8 16 4-8H40'/></g>
<g stroke='#8c1c13' transform='matrix(0 1 -1 0 440 140)'><path fill='none' d='M-40 0H-24l4-8 8 16 8-16 8 16 8-16 8 16 4-8H40'/></g>
<g stroke='#8c1c13' transform='matrix(0 1 -1 0 440 420)'><path fill='none' d='M-40 0H-24l4-8 8 16 8-16 8 16 8-16 8 16 4-8H40'/></g>
<g stroke='#8c1c13' transform='matrix(1 0 0 1 540 220)'><path fill='none' d='M-40 0H-4M-4-11V11M4-11V11M4 0H40'/></g>
<g stroke='#8c1c13' transform='matrix(0 1 -1 0 620 320)'><path fill='none' d='M-40 0H40M8-10V10'/><path fill='#8c1c13' d='M-8-10L8 0-8 10z'/></g>
<g stroke='#8c1c13' transform='matrix(0 -1 1 0 740 320)'><path fill='none' d='M-40 0H40M8-10V10'/><path fill='#8c1c13' d='M-8-10L8 0-8 10z'/></g>
<g stroke='#8c1c13' transform='matrix(0 1 -1 0 860 320)'><path fill='none' d='M-40 0H-24l4-8 8 16 8-16 8 16 8-16 8 16 4-8H40M0-20v4'/><path fill='#8c1c13' d='M0-8l-4-8h8z'/></g>
<circle cx='300' cy='320' r='4' fill='#1b6b34'/>
<circle cx='440' cy='220' r='4' fill='#1b6b34'/>
<circle cx='620' cy='220' r='4' fill='#1b6b34'/>
<circle cx='740' cy='220' r='4' fill='#1b6b34'/>
<circle cx='740' cy='400' r='4' fill='#1b6b34'/>
<path stroke='#14529c' fill='#fff' d='M120 400h9l-9 10-9-10z'/>
<path stroke='#14529c' fill='#fff' d='M440 100h7l-7-10-7 10z'/>
<path stroke='#14529c' fill='#fff' d='M440 460h9l-9 10-9-10z'/>
<path stroke='#14529c' fill='#fff' d='M740 440h9l-9 10-9-10z'/>
<path stroke='#14529c' fill='#fff' d='M960 260m-5 0l5-5 5 5-5 5z'/>
<text x='120' y='425' text-anchor='middle' fill='#14529c' font-weight='normal'>GND</text>
<text x='440' y='85' text-anchor='middle' fill='#14529c' font-weight='normal'>+9V</text>
<text x='440' y='485' text-anchor='middle' fill='#14529c' font-weight='normal'>GND</text>
<text x='740' y='465' text-anchor='middle' fill='#14529c' font-weight='normal'>GND</text>
<text x='975' y='265' text-anchor='start' fill='#14529c' font-weight='normal'>OUT</text>
<text x='80' y='305' text-anchor='middle' fill='#222' font-weight='bold'>J1</text>
<text x='80' y='385' text-anchor='middle' fill='#444' font-weight='normal'>In</text>
<text x='220' y='305' text-anchor='middle' fill='#222' font-weight='bold'>C1</text>
<text x='220' y='345' text-anchor='middle' fill='#444' font-weight='normal'>100n</text>
<text x='465' y='305' text-anchor='start' fill='#222' font-weight='bold'>Q1</text>
<text x='465' y='325' text-anchor='start' fill='#444' font-weight='normal'>2N3904</text>
<text x='360' y='205' text-anchor='middle' fill='#222' font-weight='bold'>R1</text>
<text x='360' y='245' text-anchor='middle' fill='#444' font-weight='normal'>2M2</text>
<text x='465' y='125' text-anchor='start' fill='#222' font-weight='bold'>R2</text>
<text x='465' y='145' text-anchor='start' fill='#444' font-weight='normal'>47k</text>
<text x='465' y='405' text-anchor='start' fill='#222' font-weight='bold'>R3</text>
<text x='465' y='425' text-anchor='start' fill='#444' font-weight='normal'>470</text>
<text x='540' y='205' text-anchor='middle' fill='#222' font-weight='bold'>C2</text>
<text x='540' y='245' text-anchor='middle' fill='#444' font-weight='normal'>100n</text>
<text x='645' y='305' text-anchor='start' fill='#222' font-weight='bold'>D1</text>
<text x='645' y='325' text-anchor='start' fill='#444' font-weight='normal'>1N4148</text>
<text x='765' y='305' text-anchor='start' fill='#222' font-weight='bold'>D2</text>
<text x='765' y='325' text-anchor='start' fill='#444' font-weight='normal'>1N34A</text>
<text x='835' y='265' text-anchor='end' fill='#222' font-weight='bold'>RV1</text>
<text x='835' y='285' text-anchor='end' fill='#444' font-weight='normal'>100kA</text>
<line y1='520' y2='520' x2='100%' stroke='#bbb'/>
<text x='45' y='565' text-anchor='start' fill='#222' font-weight='bold'>Sheet 2 of 2: Power and output</text>
<path stroke='#1b6b34' d='M60 660l0 40'/>
<path stroke='#1b6b34' d='M240 620l0 40'/>
<path stroke='#1b6b34' d='M240 660l0 40'/>
<path stroke='#1b6b34' d='M480 660l0 40'/>
<path stroke='#1b6b34' d='M700 740l0 40'/>
<path stroke='#1b6b34' d='M60 660l40 0'/>
<path stroke='#1b6b34' d='M180 660l60 0'/>
<path stroke='#1b6b34' d='M240 660l120 0'/>
<path stroke='#1b6b34' d='M440 660l40 0'/>
<path stroke='#1b6b34' d='M640 700l60 0'/>
<g stroke='#8c1c13' transform='matrix(0 1 -1 0 60 740)'><path fill='none' d='M-40 0H-4M-4-13V13M4 0H40M-17-7h8M-13-11v8'/><path fill='#8c1c13' d='M3-6h3v12h-3z'/></g>
<g stroke='#8c1c13' transform='matrix(1 0 0 1 140 660)'><path fill='none' d='M-40 0H40M8-10V10'/><path fill='#8c1c13' d='M-8-10L8 0-8 10z'/></g>
<g stroke='#8c1c13' transform='matrix(0 1 -1 0 240 740)'><path fill='none' d='M-40 0H-4M-4-11V11M8-11Q0 0 8 11M4 0H40M-17-7h8M-13-11v8'/></g>
<g stroke='#8c1c13' transform='matrix(1 0 0 1 400 660)'><path fill='none' d='M-40 0H-24l4-8 8 16 8-16 8 16 8-16 8 16 4-8H40'/></g>
<g stroke='#8c1c13' transform='matrix(0 1 -1 0 480 740)'><path fill='none' d='M-40 0H40M8-10V10M13-5l5-5M21-5l5-5'/><path fill='#8c1c13' d='M-8-10L8 0-8 10zM19-11h-3l3 3zM27-11h-3l3 3z'/></g>
<g stroke='#8c1c13' transform='matrix(-1 0 0 1 740 720)'><path fill='none' d='M40-20H4L-4-8-12-20M40 20H-22V8M-27-14h10v22h-10z'/></g>
<circle cx='240' cy='660' r='4' fill='#1b6b34'/>
<path stroke='#14529c' fill='#fff' d='M60 780h9l-9 10-9-10z'/>
<path stroke='#14529c' fill='#fff' d='M240 780h9l-9 10-9-10z'/>
<path stroke='#14529c' fill='#fff' d='M240 620h7l-7-10-7 10z'/>
<path stroke='#14529c' fill='#fff' d='M480 780h9l-9 10-9-10z'/>
<path stroke='#14529c' fill='#fff' d='M640 700m-5 0l5-5 5 5-5 5z'/>
<path stroke='#14529c' fill='#fff' d='M700 780h9l-9 10-9-10z'/>
<text x='60' y='805' text-anchor='middle' fill='#14529c' font-weight='normal'>GND</text>
<text x='240' y='805' text-anchor='middle' fill='#14529c' font-weight='normal'>GND</text>
<text x='240' y='605' text-anchor='middle' fill='#14529c' font-weight='normal'>+9V</text>
<text x='480' y='805' text-anchor='middle' fill='#14529c' font-weight='normal'>GND</text>
<text x='625' y='705' text-anchor='end' fill='#14529c' font-weight='normal'>OUT</text>
<text x='700' y='805' text-anchor='middle' fill='#14529c' font-weight='normal'>GND</text>
<text x='85' y='725' text-anchor='start' fill='#222' font-weight='bold'>BT1</text>
<text x='85' y='745' text-anchor='start' fill='#444' font-weight='normal'>9V</text>
<text x='140' y='645' text-anchor='middle' fill='#222' font-weight='bold'>D3</text>
<text x='140' y='685' text-anchor='middle' fill='#444' font-weight='normal'>1N5817</text>
<text x='265' y='725' text-anchor='start' fill='#222' font-weight='bold'>C3</text>
<text x='265' y='745' text-anchor='start' fill='#444' font-weight='normal'>47µ</text>
<text x='400' y='645' text-anchor='middle' fill='#222' font-weight='bold'>R4</text>
<text x='400' y='685' text-anchor='middle' fill='#444' font-weight='normal'>4k7</text>
<text x='505' y='725' text-anchor='start' fill='#222' font-weight='bold'>D4</text>
<text x='505' y='745' text-anchor='start' fill='#444' font-weight='normal'>Red</text>
<text x='740' y='685' text-anchor='middle' fill='#222' font-weight='bold'>J2</text>
<text x='740' y='765' text-anchor='middle' fill='#444' font-weight='normal'>Out</text>
</svg>
