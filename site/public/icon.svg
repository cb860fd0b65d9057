<svg xmlns="http://www.w3.org/2000/svg" viewBox="0 0 32 32"><rect width="32" height="32" rx="6" fill="#24452f"/><path d="M4 4h24v11h-8v-4h-9v9H4z" fill="#dfa551"/><path d="M28 28H4v-6h9v-9h5v4h10z" fill="#c8573b"/></svg>
