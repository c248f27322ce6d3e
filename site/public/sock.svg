<svg xmlns="http://www.w3.org/2000/svg" viewBox="12 -4 96 96" stroke="#423a48" stroke-width="4" stroke-linejoin="round">
  <path fill="#e84880" d="M32 6H64V40Q64 48 71 52L86 61Q96 68 91 78Q86 87 74 82L41 66Q29 59 32 46Z"/>
  <path fill="#fdf9f0" d="M32 6H64V20H32Z"/>
</svg>
