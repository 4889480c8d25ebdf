<svg xmlns="http://www.w3.org/2000/svg" viewBox="0 0 1000.00 930.00" font-family="sans-serif" font-size="15">
<rect width="100%" height="100%" fill="#ffffff"/>
<defs>
<path id="piece0" d="M150.00 650.00L430.00 650.00L430.00 570.00L230.00 570.00L230.00 370.00L150.00 370.00Z"/>
<path id="zone0" d="M150.00 750.00L430.00 750.00A100.00 100.00 0 0 0 530.00 650.00A100.00 100.00 0 0 0 430.00 550.00L150.00 550.00A100.00 100.00 0 0 0 50.00 650.00A100.00 100.00 0 0 0 150.00 750.00ZM530.00 650.00L530.00 570.00A100.00 100.00 0 0 0 430.00 470.00A100.00 100.00 0 0 0 330.00 570.00L330.00 650.00A100.00 100.00 0 0 0 430.00 750.00A100.00 100.00 0 0 0 530.00 650.00ZM430.00 470.00L230.00 470.00A100.00 100.00 0 0 0 130.00 570.00A100.00 100.00 0 0 0 230.00 670.00L430.00 670.00A100.00 100.00 0 0 0 530.00 570.00A100.00 100.00 0 0 0 430.00 470.00ZM330.00 570.00L330.00 370.00A100.00 100.00 0 0 0 230.00 270.00A100.00 100.00 0 0 0 130.00 370.00L130.00 570.00A100.00 100.00 0 0 0 230.00 670.00A100.00 100.00 0 0 0 330.00 570.00ZM230.00 270.00L150.00 270.00A100.00 100.00 0 0 0 50.00 370.00A100.00 100.00 0 0 0 150.00 470.00L230.00 470.00A100.00 100.00 0 0 0 330.00 370.00A100.00 100.00 0 0 0 230.00 270.00ZM50.00 370.00L50.00 650.00A100.00 100.00 0 0 0 150.00 750.00A100.00 100.00 0 0 0 250.00 650.00L250.00 370.00A100.00 100.00 0 0 0 150.00 270.00A100.00 100.00 0 0 0 50.00 370.00Z"/>
<clipPath id="within0"><use href="#zone0"/><use href="#piece0"/></clipPath>
<path id="piece1" d="M590.00 610.00L750.00 690.00L790.00 610.00L630.00 530.00Z"/>
<path id="zone1" d="M536.33 717.33L696.33 797.33A120.00 120.00 0 0 0 857.33 743.67A120.00 120.00 0 0 0 803.67 582.67L643.67 502.67A120.00 120.00 0 0 0 482.67 556.33A120.00 120.00 0 0 0 536.33 717.33ZM857.33 743.67L897.33 663.67A120.00 120.00 0 0 0 843.67 502.67A120.00 120.00 0 0 0 682.67 556.33L642.67 636.33A120.00 120.00 0 0 0 696.33 797.33A120.00 120.00 0 0 0 857.33 743.67ZM843.67 502.67L683.67 422.67A120.00 120.00 0 0 0 522.67 476.33A120.00 120.00 0 0 0 576.33 637.33L736.33 717.33A120.00 120.00 0 0 0 897.33 663.67A120.00 120.00 0 0 0 843.67 502.67ZM522.67 476.33L482.67 556.33A120.00 120.00 0 0 0 536.33 717.33A120.00 120.00 0 0 0 697.33 663.67L737.33 583.67A120.00 120.00 0 0 0 683.67 422.67A120.00 120.00 0 0 0 522.67 476.33Z"/>
<clipPath id="within1"><use href="#zone1"/><use href="#piece1"/></clipPath>
<path id="piece2" d="M370.00 370.00L390.00 406.00L430.00 406.00L450.00 370.00L430.00 334.00L390.00 334.00Z"/>
<path id="zone2" d="M300.07 408.85L320.07 444.85A80.00 80.00 0 0 0 428.85 475.93A80.00 80.00 0 0 0 459.93 367.15L439.93 331.15A80.00 80.00 0 0 0 331.15 300.07A80.00 80.00 0 0 0 300.07 408.85ZM390.00 486.00L430.00 486.00A80.00 80.00 0 0 0 510.00 406.00A80.00 80.00 0 0 0 430.00 326.00L390.00 326.00A80.00 80.00 0 0 0 310.00 406.00A80.00 80.00 0 0 0 390.00 486.00ZM499.93 444.85L519.93 408.85A80.00 80.00 0 0 0 488.85 300.07A80.00 80.00 0 0 0 380.07 331.15L360.07 367.15A80.00 80.00 0 0 0 391.15 475.93A80.00 80.00 0 0 0 499.93 444.85ZM519.93 331.15L499.93 295.15A80.00 80.00 0 0 0 391.15 264.07A80.00 80.00 0 0 0 360.07 372.85L380.07 408.85A80.00 80.00 0 0 0 488.85 439.93A80.00 80.00 0 0 0 519.93 331.15ZM430.00 254.00L390.00 254.00A80.00 80.00 0 0 0 310.00 334.00A80.00 80.00 0 0 0 390.00 414.00L430.00 414.00A80.00 80.00 0 0 0 510.00 334.00A80.00 80.00 0 0 0 430.00 254.00ZM320.07 295.15L300.07 331.15A80.00 80.00 0 0 0 331.15 439.93A80.00 80.00 0 0 0 439.93 408.85L459.93 372.85A80.00 80.00 0 0 0 428.85 264.07A80.00 80.00 0 0 0 320.07 295.15Z"/>
<clipPath id="within2"><use href="#zone2"/><use href="#piece2"/></clipPath>
<path id="piece3" d="M630.00 290.00L790.00 290.00L790.00 274.00L630.00 274.00Z"/>
<path id="zone3" d="M630.00 350.00L790.00 350.00A60.00 60.00 0 0 0 850.00 290.00A60.00 60.00 0 0 0 790.00 230.00L630.00 230.00A60.00 60.00 0 0 0 570.00 290.00A60.00 60.00 0 0 0 630.00 350.00ZM850.00 290.00L850.00 274.00A60.00 60.00 0 0 0 790.00 214.00A60.00 60.00 0 0 0 730.00 274.00L730.00 290.00A60.00 60.00 0 0 0 790.00 350.00A60.00 60.00 0 0 0 850.00 290.00ZM790.00 214.00L630.00 214.00A60.00 60.00 0 0 0 570.00 274.00A60.00 60.00 0 0 0 630.00 334.00L790.00 334.00A60.00 60.00 0 0 0 850.00 274.00A60.00 60.00 0 0 0 790.00 214.00ZM570.00 274.00L570.00 290.00A60.00 60.00 0 0 0 630.00 350.00A60.00 60.00 0 0 0 690.00 290.00L690.00 274.00A60.00 60.00 0 0 0 630.00 214.00A60.00 60.00 0 0 0 570.00 274.00Z"/>
<clipPath id="within3"><use href="#zone3"/><use href="#piece3"/></clipPath>
<path id="piece4" d="M810.00 230.00L890.00 250.00L870.00 170.00Z"/>
<path id="zone4" d="M795.45 288.21L875.45 308.21A60.00 60.00 0 0 0 948.21 264.55A60.00 60.00 0 0 0 904.55 191.79L824.55 171.79A60.00 60.00 0 0 0 751.79 215.45A60.00 60.00 0 0 0 795.45 288.21ZM948.21 235.45L928.21 155.45A60.00 60.00 0 0 0 855.45 111.79A60.00 60.00 0 0 0 811.79 184.55L831.79 264.55A60.00 60.00 0 0 0 904.55 308.21A60.00 60.00 0 0 0 948.21 235.45ZM827.57 127.57L767.57 187.57A60.00 60.00 0 0 0 767.57 272.43A60.00 60.00 0 0 0 852.43 272.43L912.43 212.43A60.00 60.00 0 0 0 912.43 127.57A60.00 60.00 0 0 0 827.57 127.57Z"/>
<clipPath id="within4"><use href="#zone4"/><use href="#piece4"/></clipPath>
<path id="piece5" d="M590.00 190.00L670.00 190.00L670.00 110.00L590.00 110.00Z"/>
<path id="zone5" d="M590.00 250.00L670.00 250.00A60.00 60.00 0 0 0 730.00 190.00A60.00 60.00 0 0 0 670.00 130.00L590.00 130.00A60.00 60.00 0 0 0 530.00 190.00A60.00 60.00 0 0 0 590.00 250.00ZM730.00 190.00L730.00 110.00A60.00 60.00 0 0 0 670.00 50.00A60.00 60.00 0 0 0 610.00 110.00L610.00 190.00A60.00 60.00 0 0 0 670.00 250.00A60.00 60.00 0 0 0 730.00 190.00ZM670.00 50.00L590.00 50.00A60.00 60.00 0 0 0 530.00 110.00A60.00 60.00 0 0 0 590.00 170.00L670.00 170.00A60.00 60.00 0 0 0 730.00 110.00A60.00 60.00 0 0 0 670.00 50.00ZM530.00 110.00L530.00 190.00A60.00 60.00 0 0 0 590.00 250.00A60.00 60.00 0 0 0 650.00 190.00L650.00 110.00A60.00 60.00 0 0 0 590.00 50.00A60.00 60.00 0 0 0 530.00 110.00Z"/>
<clipPath id="within5"><use href="#zone5"/><use href="#piece5"/></clipPath>
</defs>
<g fill="#86d19c">
<g opacity="0.4"><use href="#zone0" stroke="#14532d" stroke-width="3"/><use href="#zone0"/></g>
<g opacity="0.4"><use href="#zone1" stroke="#14532d" stroke-width="3"/><use href="#zone1"/></g>
<g opacity="0.4"><use href="#zone2" stroke="#14532d" stroke-width="3"/><use href="#zone2"/></g>
<g opacity="0.4"><use href="#zone3" stroke="#14532d" stroke-width="3"/><use href="#zone3"/></g>
<g opacity="0.4"><use href="#zone4" stroke="#14532d" stroke-width="3"/><use href="#zone4"/></g>
<g opacity="0.4"><use href="#zone5" stroke="#14532d" stroke-width="3"/><use href="#zone5"/></g>
</g>
<g fill="#ef4444" opacity="0.6"><use href='#zone0' clip-path='url(#within1)'/><use href='#zone0' clip-path='url(#within2)'/></g>
<g fill="#cbd5e1"><use href='#piece0'/><use href='#piece1'/><use href='#piece2'/><use href='#piece3'/><use href='#piece4'/><use href='#piece5'/></g>
<g fill="#991b1b"><use href='#piece3' clip-path='url(#within4)'/><use href='#piece4' clip-path='url(#within3)'/></g>
<g fill="none" stroke="#1e293b" stroke-width="1.5"><use href='#piece0'/><use href='#piece1'/><use href='#piece2'/><use href='#piece3'/><use href='#piece4'/><use href='#piece5'/></g>
<g text-anchor="middle">
<text x='190.00' y='356.00'>Fort</text>
<text x='630.00' y='516.00'>Swings</text>
<text x='410.00' y='320.00'>Roundabout</text>
<text x='710.00' y='260.00'>Beam</text>
<text x='870.00' y='156.00'>Steps</text>
<text x='630.00' y='96.00'>Playhouse</text>
<g stroke-linecap="round">
<path d="M500.00 610.00L500.00 626.00" stroke="#ffffff" stroke-width="5"/>
<path d="M310.00 370.00L310.00 386.00" stroke="#ffffff" stroke-width="5"/>
<path d="M790.00 274.00L790.00 290.00" stroke="#ffffff" stroke-width="5"/>
<path d="M810.00 230.00L810.00 246.00" stroke="#ffffff" stroke-width="5"/>
</g>
<path d="M500.00 610.00L500.00 626.00" stroke="#991b1b" stroke-width="2"/>
<path d="M310.00 370.00L310.00 386.00" stroke="#991b1b" stroke-width="2"/>
<path d="M790.00 274.00L790.00 290.00" stroke="#991b1b" stroke-width="2"/>
<path d="M810.00 230.00L810.00 246.00" stroke="#991b1b" stroke-width="2"/>
<rect x="490.00" y="626.00" width="20.00" height="20" rx="10" fill="#ffffff" stroke="#991b1b"/>
<text x="500.00" y="641.00" font-size="13" fill="#991b1b">1</text>
<rect x="300.00" y="386.00" width="20.00" height="20" rx="10" fill="#ffffff" stroke="#991b1b"/>
<text x="310.00" y="401.00" font-size="13" fill="#991b1b">2</text>
<rect x="780.00" y="290.00" width="20.00" height="20" rx="10" fill="#ffffff" stroke="#991b1b"/>
<text x="790.00" y="305.00" font-size="13" fill="#991b1b">3</text>
<rect x="800.00" y="246.00" width="20.00" height="20" rx="10" fill="#ffffff" stroke="#991b1b"/>
<text x="810.00" y="261.00" font-size="13" fill="#991b1b">4</text>
</g>
<g transform="translate(50.00 860.00)">
<text font-weight="bold">FAIL: 4 violations among 6 pieces (tolerance 0.0015 m)</text>
<rect y="20" width="16" height="16" fill="#cfedd7" stroke="#a1baab"/><text x="22" y="33">zone</text>
<rect x="90" y="20" width="16" height="16" fill="#d68278"/><text x="112" y="33">illegal overlap</text>
<rect x="245" y="20" width="16" height="16" fill="#991b1b"/><text x="267" y="33">intrusion</text>
<path d="M400 23v10h40.00v-10" fill="none" stroke="#1e293b"/>
<text x="448.00" y="33">1 m</text>
</g>
</svg>
