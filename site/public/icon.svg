<svg xmlns="http://www.w3.org/2000/svg" viewBox="0 0 32 32"><rect width="32" height="32" rx="7" fill="#4f9d4a"/><g fill="#ffd166"><ellipse cx="16" cy="21" rx="6.5" ry="5"/><circle cx="7.5" cy="14" r="2.8"/><circle cx="13" cy="9.5" r="2.8"/><circle cx="19" cy="9.5" r="2.8"/><circle cx="24.5" cy="14" r="2.8"/></g></svg>
