<svg xmlns="http://www.w3.org/2000/svg" viewBox="0 0 32 32"><rect width="32" height="32" rx="6" fill="#f3e6c8"/><path d="M17 4l10 11-12 13L5 17z" fill="#17120e"/></svg>
