<svg xmlns="http://www.w3.org/2000/svg" viewBox="0 0 24 14"><path d="M0 3l12 8 12-8v11H0z" fill="#1f6f5c"/><path d="M-12 11L0 3l12 8 12-8 12 8" fill="none" stroke="#fff6e3" stroke-width="3"/></svg>
