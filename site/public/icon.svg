<svg xmlns="http://www.w3.org/2000/svg" viewBox="0 0 32 32"><rect width="32" height="32" rx="7" fill="#221d42"/><path d="M4 8h15v7h-8v9H4z" fill="#f4694f"/><path d="M28 24H13v-7h8V8h7z" fill="#22b2c2"/></svg>
