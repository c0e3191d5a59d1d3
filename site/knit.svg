<svg xmlns="http://www.w3.org/2000/svg" viewBox="0 0 12 10"><path d="M0 1l6 7 6-7" fill="none" stroke="#000" stroke-opacity=".11" stroke-width="1.6"/></svg>
