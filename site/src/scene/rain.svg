<svg xmlns="http://www.w3.org/2000/svg" width="380" height="360">
  <path stroke="#dfe8ff" stroke-opacity="0.2" stroke-linecap="round"
    d="M14 20v26M61 190v20M97 84v30M128 290v24M163 10v18M190 150v28M231 245v20M262 60v26M301 318v28M327 128v18M362 215v30"/>
</svg>
