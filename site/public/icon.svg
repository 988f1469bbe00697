<svg xmlns="http://www.w3.org/2000/svg" viewBox="0 0 3 3" shape-rendering="crispEdges">
  <path fill="#c4df8e" d="M0 0h3v3H0z"/>
  <path fill="#54a35c" d="M2 0h1v3H0V2h1V1h1z"/>
  <path fill="#0e4d37" d="M2 2h1v1H2z"/>
</svg>
