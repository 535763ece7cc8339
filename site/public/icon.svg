<svg xmlns="http://www.w3.org/2000/svg" viewBox="0 0 32 32"><rect width="32" height="32" rx="7" fill="#1f3f6e"/><path d="M6 9c10 0 6 7 16 7M6 23c10 0 6-7 16-7" fill="none" stroke="#fff" stroke-width="2.5" stroke-linecap="round"/><circle cx="23" cy="16" r="4" fill="#fff"/></svg>
