<svg xmlns="http://www.w3.org/2000/svg" viewBox="0 0 32 32">
  <circle cx="16" cy="16" r="15" fill="#e0b04f"/>
  <circle cx="16" cy="16" r="12.5" fill="none" stroke="#7a4a12" stroke-width="1.5" stroke-dasharray="1.5 1.5"/>
  <path d="M9 21V11l4 4 3-6 3 6 4-4v10z" fill="#7a4a12"/>
</svg>
