<svg xmlns="http://www.w3.org/2000/svg" viewBox="0 0 32 32">
  <path d="M1 31V1h6v6h6v4h6v6h6v6h6v8z" fill="#3d5a8a"/>
  <path d="M1 31V13h18v18z" fill="#ffcb2e"/>
</svg>
