<svg xmlns="http://www.w3.org/2000/svg" viewBox="0 0 32 32">
  <path d="M16 2h-6l2 6C1 13 2 23 10 30h6z" fill="#e2cbac"/>
  <path d="M16 2h6l-2 6c11 5 10 15 2 22h-6z" fill="#3f6fd0"/>
</svg>
