<svg xmlns="http://www.w3.org/2000/svg" viewBox="0 0 32 32" fill="none" stroke-width="5" stroke-linecap="round">
  <path stroke="#3570e0" d="M3 20 C12 22 14 6 29 5"/>
  <path stroke="#ffcf33" d="M3 16 H29"/>
  <path stroke="#e8443a" d="M3 12 C12 10 14 26 29 27"/>
</svg>
