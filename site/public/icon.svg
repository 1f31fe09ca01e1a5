<svg xmlns="http://www.w3.org/2000/svg" viewBox="0 0 32 32">
  <path d="M3 5 31 16 3 27Z" fill="#d9412f"/>
  <path d="M3 14h23l5 2-5 2H3ZM10 7.7l4 1.6v13.4l-4 1.6Z" fill="#fff"/>
  <path d="M3 2v29" stroke="#d9a93a" stroke-width="2" stroke-linecap="round"/>
</svg>
