<svg xmlns="http://www.w3.org/2000/svg" viewBox="0 0 32 32">
  <path d="M13 1 29 8v15l-10 8L3 24V9z" fill="#c2184a"/>
  <path d="M13 1 29 8l-7 4-12 1-7-4z" fill="#ff9fae"/>
  <path d="m14 8 8 4v8l-5 4-7-4v-7z" fill="#f4567a"/>
</svg>
