<svg xmlns="http://www.w3.org/2000/svg" viewBox="0 0 64 64">
  <rect width="64" height="64" rx="14" fill="#1179a3"/>
  <path d="M11 12h42Q50 38 32 57 14 38 11 12Z" fill="#ffcf4a" stroke="#14293d" stroke-width="3" stroke-linejoin="round"/>
  <path d="M38 21c-9-5-16 3-6 6s3 12-6 7" fill="none" stroke="#14293d" stroke-width="4.5" stroke-linecap="round"/>
</svg>
