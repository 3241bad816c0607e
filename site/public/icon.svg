<svg xmlns="http://www.w3.org/2000/svg" viewBox="0 0 32 32" fill="none" stroke-width="2.5">
  <rect width="32" height="32" rx="7" fill="#170b21"/>
  <ellipse cx="18" cy="8" rx="10" ry="3" stroke="#ff4757"/>
  <ellipse cx="14" cy="16" rx="10" ry="3" stroke="#45d95c"/>
  <ellipse cx="18" cy="24" rx="10" ry="3" stroke="#dd6bf7"/>
</svg>
