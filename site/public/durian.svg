<svg xmlns="http://www.w3.org/2000/svg" viewBox="0 0 32 32">
  <polygon fill="#9dbb3c" stroke="#241d35" stroke-width="1.5" stroke-linejoin="round" points="31.0,16.0 26.6,18.8 29.0,23.5 23.8,23.8 23.5,29.0 18.8,26.6 16.0,31.0 13.2,26.6 8.5,29.0 8.2,23.8 3.0,23.5 5.4,18.8 1.0,16.0 5.4,13.2 3.0,8.5 8.2,8.2 8.5,3.0 13.2,5.4 16.0,1.0 18.8,5.4 23.5,3.0 23.8,8.2 29.0,8.5 26.6,13.2"/>
</svg>
