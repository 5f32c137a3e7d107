<svg xmlns="http://www.w3.org/2000/svg" viewBox="-50 -50 100 100"><path transform="rotate(45)" fill="#e0a55e" stroke="#2b2321" stroke-width="5" d="M0-56c23 0 24 36 5 45l2 60c0 10-14 10-14 0l2-60c-19-9-18-45 5-45z"/></svg>
