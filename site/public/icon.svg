<svg xmlns="http://www.w3.org/2000/svg" viewBox="0 0 32 32">
  <rect width="32" height="32" rx="8" fill="#cfab7e"/>
  <path fill="#3e2612" d="M4 5l6 4l12 1l-12 1l-6 4zM4 17l6 4l12 1l-12 1l-6 4zM19 4h10l-4 6l-1 19l-1-19z"/>
</svg>
