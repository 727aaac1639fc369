<svg xmlns="http://www.w3.org/2000/svg" viewBox="0 0 32 32"><path d="M16 9q0-6 6-7" fill="none" stroke="#8fab55" stroke-width="3" stroke-linecap="round"/><g fill="#8a2444"><circle cx="7" cy="12" r="4.3"/><circle cx="16" cy="12" r="4.3"/><circle cx="25" cy="12" r="4.3"/><circle cx="11.5" cy="19.8" r="4.3"/><circle cx="20.5" cy="19.8" r="4.3"/><circle cx="16" cy="27.5" r="4.3"/></g></svg>
