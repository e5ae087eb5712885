<svg xmlns="http://www.w3.org/2000/svg" viewBox="0 0 2 2">
  <rect width="2" height="2" fill="#e9b040"/>
  <path d="M1 1V0H0zM1 1H2V0zM1 1V2H2zM1 1H0V2z" fill="#ab2f3c"/>
</svg>
