<svg xmlns="http://www.w3.org/2000/svg" viewBox="0 0 32 32"><rect width="32" height="32" rx="7" fill="#27548a"/><g fill="none" stroke="#fff" stroke-width="2" stroke-linecap="round"><path d="M9 16h14M9 16c8 0 6-8 14-8M9 16c8 0 6 8 14 8"/></g><g fill="#fff"><circle cx="8" cy="16" r="3.5"/><circle cx="24" cy="8" r="2.5"/><circle cx="24" cy="16" r="2.5"/><circle cx="24" cy="24" r="2.5"/></g></svg>
