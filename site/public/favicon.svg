<svg xmlns="http://www.w3.org/2000/svg" viewBox="0 0 4 4"><path d="M0 0h4v4H0z" fill="#131416"/><path d="M0 0h1v4h1V0h1v4h1V3H0V2h4V1H0z" fill="#ffd60a" fill-rule="evenodd"/></svg>
