<svg xmlns="http://www.w3.org/2000/svg" viewBox="0 0 520 400">
  <defs>
    <clipPath id="screen"><rect x="28" y="18" width="464" height="300"/></clipPath>
    <clipPath id="sleeve-shape"><path d="M240 196 166 184q-10 26 4 48 30 20 70 10z"/></clipPath>
    <g id="arm">
      <circle cx="160" cy="200" r="11" fill="#f8d3b4"/>
      <g clip-path="url(#sleeve-shape)" stroke-width="13">
        <path d="M165 180v70" stroke="#fffaf0"/><path d="M177 180v70" stroke="#cf4a4e"/>
        <path d="M189 180v70" stroke="#eab543"/><path d="M201 180v70" stroke="#3f9a7b"/>
        <path d="M213 180v70" stroke="#e88bab"/><path d="M225 180v70" stroke="#3f72b5"/>
      </g>
    </g>
    <g id="tower">
      <g stroke-width="16">
        <path d="M-21-20h42" stroke="#3f9a7b"/><path d="M-21-35h42" stroke="#fffaf0"/>
        <path d="M-21-50h42" stroke="#e88bab"/><path d="M-21-65h42" stroke="#eab543"/>
        <path d="M-21-80h42" stroke="#fffaf0"/><path d="M-21-95h42" stroke="#cf4a4e"/>
      </g>
      <use href="#dish"/>
    </g>
    <path id="dish" d="M-32-13h64q-4 7-22 8l5 5h-30l5-5q-18-1-22-8z" fill="#c8952f"/>
  </defs>

  <!-- A folding screen, painted with the sun, the moon and five peaks. -->
  <rect x="20" y="10" width="480" height="316" rx="8" fill="#6d4332"/>
  <g clip-path="url(#screen)">
    <rect width="520" height="330" fill="#f9ead0"/>
    <circle cx="104" cy="72" r="24" fill="#fffdf7"/><circle cx="416" cy="72" r="24" fill="#e5766b"/>
    <path d="M-20 250Q50 30 130 250zM390 250Q470 30 540 250zM150 250Q260-160 370 250z" fill="#c3dac9"/>
    <path d="M60 260Q150-20 240 260zM280 260Q370-20 460 260z" fill="#a2c7b6"/>
    <rect y="240" width="520" height="90" fill="#a2c7b6"/>
    <path d="M105 0v330M182 0v330M260 0v330M338 0v330M415 0v330" stroke="#6d4332" opacity=".16" stroke-width="2"/>
  </g>

  <!-- The baby, in rainbow sleeves. -->
  <use href="#arm"/><use href="#arm" transform="matrix(-1 0 0 1 520 0)"/>
  <path d="M230 190h60l14 100h-88z" fill="#2f4f86"/>
  <path d="m242 192 22 30m14-30-28 40" stroke="#fffaf0" stroke-width="6" stroke-linecap="round"/>
  <path d="M222 246h76l2 13h-80z" fill="#cf4a4e"/>
  <path d="m260 252-8 28m8-28 12 26" stroke="#cf4a4e" stroke-width="8" stroke-linecap="round"/>
  <circle cx="260" cy="252" r="7" fill="#eab543"/>
  <path d="M204 186q-6-96 56-96t56 96q-20 8-56-6-36 14-56 6z" fill="#2b2733"/>
  <ellipse cx="260" cy="158" rx="45" ry="41" fill="#f8d3b4"/>
  <path d="M213 142q8-40 47-40t47 40q-47-22-94 0z" fill="#2b2733"/>
  <path d="M218 132q42-19 84 0" fill="none" stroke="#eab543" stroke-width="4" stroke-dasharray="0 9.5" stroke-linecap="round"/>
  <circle cx="260" cy="106" r="6" fill="#cf4a4e"/>
  <g fill="#2b2733"><circle cx="243" cy="159" r="4"/><circle cx="277" cy="159" r="4"/></g>
  <g fill="#f2a097"><circle cx="231" cy="173" r="8"/><circle cx="289" cy="173" r="8"/></g>
  <path d="M251 173h18q-1 11-9 11t-9-11z" fill="#b83a3f"/>

  <!-- The table, with towers of sweets, fruit and rice cakes. -->
  <rect x="50" y="300" width="420" height="90" rx="4" fill="#b83a3f"/>
  <rect x="36" y="286" width="448" height="18" rx="6" fill="#8a5238"/>
  <g stroke-width="20">
    <path d="M210 304v86" stroke="#3f72b5"/><path d="M230 304v86" stroke="#fffaf0"/>
    <path d="M250 304v86" stroke="#e88bab"/><path d="M270 304v86" stroke="#eab543"/>
    <path d="M290 304v86" stroke="#3f9a7b"/><path d="M310 304v86" stroke="#8a63b0"/>
  </g>
  <g fill="none" stroke="#eab543" stroke-width="3">
    <circle cx="125" cy="346" r="21"/><rect x="118" y="339" width="14" height="14"/>
    <circle cx="395" cy="346" r="21"/><rect x="388" y="339" width="14" height="14"/>
  </g>
  <use href="#tower" x="78" y="286"/><use href="#tower" x="442" y="286"/>
  <g fill="#e9833a" stroke="#c96722"><circle cx="141" cy="263" r="11"/><circle cx="163" cy="263" r="11"/><circle cx="152" cy="246" r="11"/></g>
  <use href="#dish" x="152" y="286"/>
  <ellipse cx="355" cy="265" rx="13" ry="9" fill="#fffaf0"/><ellipse cx="381" cy="265" rx="13" ry="9" fill="#3f9a7b"/>
  <ellipse cx="368" cy="251" rx="13" ry="9" fill="#e88bab"/>
  <use href="#dish" x="368" y="286"/>
</svg>
